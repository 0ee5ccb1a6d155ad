// Traces one phase, given the position of each link on that phase.
part proofs/supply

import ./wiring { Link, Steps, Wiring, is_joined, is_within }

pub type Position = open | closed | unknown

// A node's supply is `uncertain` if it depends on how the unknown switches really stand.
pub type Supply = live | uncertain | disconnected

pub spec fn closed(positions: [Position]) -> [Bool] {
  positions.map(position => position == :closed)
}

pub spec fn not_open(positions: [Position]) -> [Bool] {
  positions.map(position => position != :open)
}

// The supply that `node` gets from `origin`.
pub spec fn supply_at(links: [Link], positions: [Position], origin: Size, node: Int) -> Supply {
  if is_joined(links, closed(positions), origin, node) { return :live }
  if is_joined(links, not_open(positions), origin, node) { :uncertain } else { :disconnected }
}

// Returns the supply that each node gets from `origin`.
pub fn trace_from(wiring: Wiring, positions: [Position], origin: Size) -> List<Supply> {
  require positions.size == wiring.links.size, origin < wiring.node_count()
  claim result.size == wiring.node_count()
  claim every node, supply in result { supply == supply_at(wiring.links, positions, origin, node) }

  is_sure = wiring.reached(positions.map(position => position == :closed), origin)
  is_possible = wiring.reached(positions.map(position => position != :open), origin)
  List.filled_by(wiring.node_count(), node => {
    if is_sure[node] { Supply.live } else if is_possible[node] { :uncertain } else { :disconnected }
  })
}

// Whether `conducts` could be the real state of the links, given what's known of their positions.
pub spec fn could_be(positions: [Position], conducts: [Bool]) -> Bool {
  conducts.size == positions.size and every i, position in positions {
    position == :unknown or conducts[i] == (position == :closed)
  }
}

// However the unknown switches really stand, a node that has power is never called disconnected,
// and one that has none is never called live.
pub proof fn supply_never_misleads(
  links: [Link],
  positions: [Position],
  conducts: [Bool],
  origin: Size,
  node: Int,
) {
  require could_be(positions, conducts)
  claim if is_joined(links, conducts, origin, node) {
    supply_at(links, positions, origin, node) != :disconnected
  } else {
    supply_at(links, positions, origin, node) != :live
  }

  // What's closed really conducts.
  closing_keeps_joined(links, closed(positions), conducts, origin, node)

  // What really conducts isn't open.
  closing_keeps_joined(links, conducts, not_open(positions), origin, node)
}
