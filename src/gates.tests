import random

test "a node's gate is the nearest one that it can't be reached without" {
  count = 9
  for seed in 0..1000 {
    var rng = random.new(seed), wiring = Wiring.new(count)
    for _ in 0..rng.below(16) {
      from = rng.below(count)
      wiring.add(Link { from, to: (from + 1 + rng.below(count - 1)) % count })
    }

    conducts = wiring.links.map(_ => rng.below(5) != 0)
    origin = rng.below(count)
    for node, gate in gates_of(wiring, conducts, origin) {
      route = wiring.route(conducts, node, origin) else []
      expect gate == first_needed(wiring, conducts, node, route, origin)
    }
  }
}

// Follows `route` from `node`, as far as a node whose links are needed to get to the origin.
fn first_needed(wiring: Wiring, conducts: [Bool], node: Size, route: [Size], origin: Size) -> Size {
  var at = node
  for i in route {
    at = wiring.links[i].other_end(at)
    var others = copy conducts
    for cut in wiring.links_at[at] { others[cut] = false }
    if not wiring.reached(others, origin)[node] { return at }
  }

  origin
}
