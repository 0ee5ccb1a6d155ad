// Returns each node's risk if link `opened` opens. Node 0 is the origin.
fn risks(links: [(Size, Size, Position)], opened: Size) -> List<NodeRisk> {
  var wiring = Wiring.new(4)
  for (from, to, _) in links { wiring.add(Link { from, to }) }
  before = links.map(link => link.2)
  var after = copy before
  after[opened] = :open
  outlooks(wiring, before, after, 0).map(outlook => outlook.risk)
}

test "nodes beyond an opened switch will lose supply, or may if they might not have had it" {
  expect risks([(0, 1, :closed), (1, 2, :closed), (2, 3, :unknown)], opened: 1)
    == [:safe, :safe, :will_lose, :may_lose]
}

test "an unknown switch upstream doesn't put the nodes above an opened switch at risk" {
  expect risks([(0, 1, :unknown), (1, 2, :closed), (2, 3, :closed)], opened: 1)
    == [:safe, :safe, :may_lose, :may_lose]
}

test "an unknown switch on another feeder puts nobody at risk" {
  expect risks([(0, 1, :closed), (0, 2, :unknown), (2, 3, :closed)], opened: 0)
    == [:safe, :will_lose, :safe, :safe]
}

test "nodes that are uncertain before and after may lose supply, if one possible feed is cut" {
  expect risks([(0, 1, :closed), (1, 2, :unknown), (2, 3, :closed), (3, 0, :unknown)], opened: 0)
    == [:safe, :may_lose, :may_lose, :may_lose]
}

test "a second closed feed keeps a node safe" {
  expect risks([(0, 1, :closed), (1, 2, :closed), (2, 0, :closed)], opened: 0) == [:safe; 4]
}

test "moving nodes onto another uncertain feeder doesn't put that feeder's own at risk" {
  var wiring = Wiring.new(4)
  for (from, to) in [(0, 1), (1, 2), (2, 3), (3, 0)] { wiring.add(Link { from, to }) }
  moved =
    outlooks(wiring, [:unknown, :closed, :open, :unknown], [:unknown, :open, :closed, :unknown], 0)
  expect moved.map(outlook => outlook.risk) == [:safe, :safe, :may_lose, :safe]
}
