// Traces a line of links from its first node.
fn along_line(positions: [Position]) -> List<Supply> {
  var wiring = Wiring.new(positions.size + 1)
  for i in 0..positions.size { wiring.add(Link { from: i, to: i + 1 }) }
  trace_from(wiring, positions, 0)
}

test "all beyond an unknown switch is uncertain, as far as an open one" {
  expect along_line([:closed, :unknown, :closed, :unknown, :open, :closed, :unknown]) == [
    :live,
    :live,
    :uncertain,
    :uncertain,
    :uncertain,
    :disconnected,
    :disconnected,
    :disconnected,
  ]
}

test "a long way round through closed switches beats a short one through an unknown switch" {
  var ring = Wiring.new(3)
  for (from, to) in [(0, 2), (0, 1), (1, 2)] { ring.add(Link { from, to }) }
  expect trace_from(ring, [:unknown, :closed, :closed], 0) == [:live, :live, :live]
}
