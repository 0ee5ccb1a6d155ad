// Works out which way power could flow along a link, where that doesn't depend on the switches.
//
// A node's gate is the nearest one that every route from the origin to it passes through. Power
// never flows from a node to its gate, since it had to be there first.
import ./wiring { Link, Wiring, is_within }

// The origin is its own gate. A link leads to or from a gate, or stays behind the same one.
pub spec fn are_gates(links: [Link], conducts: [Bool], origin: Size, gates: [Size]) -> Bool {
  gates.get(origin) == origin and every i, link in links {
    from_gate = gates.get(link.from)
    to_gate = gates.get(link.to)
    from_gate is not none
      and to_gate is not none
      and if conducts.get(i) == true {
        from_gate == to_gate or from_gate == link.to or to_gate == link.from
      }
  }
}

// No walk comes to a node sooner than to its gate.
pub proof fn gate_comes_first(
  links: [Link],
  conducts: [Bool],
  origin: Size,
  gates: [Size],
  steps: Int,
) {
  require are_gates(links, conducts, origin, gates)
  claim every node in 0..gates.size {
    if is_within(links, conducts, origin, node, steps) {
      is_within(links, conducts, origin, gates[node], steps)
    }
  }

  decreases steps

  if steps > 0 { gate_comes_first(links, conducts, origin, gates, steps - 1) }
}

// A node, and the one that a search came to it from.
data Visit { node: Size, parent: Size }

// This is Hopcroft and Tarjan's search for cut vertices. The graph library's `dominators` would do,
// but it isn't proved never to panic.
fn search_for_gates(wiring: Wiring, conducts: [Bool], origin: Size) -> List<Size> {
  require conducts.size == wiring.links.size, origin < wiring.node_count()
  claim never panics
  claim result.size == wiring.node_count()

  // Number the nodes depth first, and note the lowest number that each has a link to.
  count = wiring.node_count()
  var numbers = List<Size?>.filled(count, none), lowest = List<Size>.filled(count, count)
  var visits = List<Visit>(), stack: List<Visit> = [Visit { node: origin, parent: origin }]
  while stack.pop() is some(visit) {
    invariant every listed in stack { listed.node < count and listed.parent < count }

    node = visit.node
    if numbers[node] is not none { continue }
    numbers[node] = visits.size
    visits.push(visit)
    for i in wiring.links_at[node] {
      if not conducts[i] { continue }
      next = wiring.links[i].other_end(node)
      if numbers[next] is some(number) {
        lowest[node] = min(lowest[node], number)
      } else {
        stack.push(Visit { node: next, parent: node })
      }
    }
  }

  for visit in reverse visits {
    lowest[visit.parent] = min(lowest[visit.parent], lowest[visit.node])
  }

  // A node's parent is its gate, unless a link from the node or beyond it gets around the parent.
  var gates = List.filled(count, origin)
  for Visit { node, parent } in visits {
    gates[node] = if numbers[parent] == lowest[node] { parent } else { gates[parent] }
  }

  gates
}

fn keeps_to_gates(link: Link, gates: [Size]) -> Bool {
  gates[link.from] == gates[link.to] or gates[link.from] == link.to or gates[link.to] == link.from
}

// Gates that let power flow either way on every link, except back into the origin.
pub fn no_gates(wiring: Wiring, origin: Size) -> List<Size> {
  List.filled(wiring.node_count(), origin)
}

// Returns each node's gate. That's the origin for a node that it doesn't reach.
pub fn gates_of(wiring: Wiring, conducts: [Bool], origin: Size) -> List<Size> {
  require conducts.size == wiring.links.size, origin < wiring.node_count()
  claim never panics
  claim result.size == wiring.node_count() and are_gates(wiring.links, conducts, origin, result)

  // The search is only tested, so its answer is checked. Doing without gates could count too many
  // customers, but never too few.
  gates = search_for_gates(wiring, conducts, origin)
  is_right = gates[origin] == origin
    and every i in 0..conducts.size { not conducts[i] or keeps_to_gates(wiring.links[i], gates) }
  if is_right { gates } else { no_gates(wiring, origin) }
}
