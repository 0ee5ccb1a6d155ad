// Nodes 0 to 2 are a ring, 3 hangs from 2 by two links side by side, and 4 is wired to nothing.
fn sample() -> Wiring {
  var wiring = Wiring.new(5)
  for (from, to) in [(0, 1), (2, 1), (0, 2), (2, 3), (3, 2)] { wiring.add(Link { from, to }) }
  wiring
}

test "a search follows links that conduct, in either direction" {
  expect sample().reached([true, true, false, false, true], 0) == [true, true, true, true, false]
}

test "a search stops at links that don't" {
  expect sample().reached([true, false, false, true, true], 0) == [true, true, false, false, false]
}

test "a route is a shortest one among the links that conduct" {
  expect sample().route([true; 5], 0, 3) == [2, 3]
  expect sample().route([true, true, false, false, true], 0, 3) == [0, 1, 4]
  expect sample().route([true; 5], 1, 1) == []
  expect sample().route([true; 5], 0, 4) is none
}
