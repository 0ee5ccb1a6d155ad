// Works out which nodes would lose one phase's supply if its switches moved.
part proofs/loss

import ./gates { are_gates, gate_comes_first, gates_of, no_gates }
import ./supply {
  Position, Supply, closed, could_be, not_open, supply_at, supply_never_misleads, trace_from,
}
import ./wiring { Link, Steps, Wiring, is_joined, is_within, link_joins, start_is_joined }

// What the changes would do to one phase's supply at one node.
pub type NodeRisk = safe | may_lose | will_lose

pub data Outlook { before: Supply, after: Supply, risk: NodeRisk }

// The real state of each link before the changes, and after them.
pub spec data Reality { before: [Bool], after: [Bool] }

// Whether things could really be so. A switch that's unknown and isn't moved stays as it is.
pub spec fn is_possible(real: Reality, before: [Position], after: [Position]) -> Bool {
  before.size == after.size
    and could_be(before, real.before)
    and could_be(after, real.after)
    and every i in 0..before.size {
      if before[i] == :unknown and after[i] == :unknown { real.before[i] == real.after[i] }
    }
}

pub spec fn loses_supply(links: [Link], real: Reality, origin: Size, node: Int) -> Bool {
  is_joined(links, real.before, origin, node) and not is_joined(links, real.after, origin, node)
}

// Whether `outlook` is right for this node.
pub spec fn is_outlook(
  links: [Link],
  before: [Position],
  after: [Position],
  origin: Size,
  node: Int,
  outlook: Outlook,
) -> Bool {
  outlook.before == supply_at(links, before, origin, node)
    and outlook.after == supply_at(links, after, origin, node)
    and (outlook.risk == :will_lose) == (outlook.before == :live and outlook.after == :disconnected)
    and if outlook.risk == :safe {
      // It keeps its supply, however the unknown switches really stand.
      every real: Reality {
        if is_possible(real, before, after) { not loses_supply(links, real, origin, node) }
      }
    } else {
      outlook.before != :disconnected and outlook.after != :live
    }
}

table node_risk(before: Supply, after: Supply, is_exposed: Bool) -> NodeRisk {
  :disconnected | _             | _     => :safe
  _             | :live         | _     => :safe
  :live         | :disconnected | _     => :will_lose
  :uncertain    | :uncertain    | false => :safe
  _             | _             | _     => :may_lose
}

// Whether a link could stop conducting as its position changes.
fn may_break(before: Position, after: Position) -> Bool {
  before != after and before != :open and after != :closed
}

// A node that's uncertain both before and after may still lose supply, if it had two possible feeds
// and only the one that's cut was real. This flags the uncertain nodes that a link which may break
// could have been feeding. Some may be safe by a second route, but an exact answer would mean
// trying every state of the unknown switches.
fn exposed_nodes(
  wiring: Wiring,
  before: [Position],
  after: [Position],
  gates: [Size],
  supply_after: [Supply],
) -> List<Bool> {
  require before.size == wiring.links.size, after.size == wiring.links.size
  require gates.size == wiring.node_count(), supply_after.size == wiring.node_count()
  claim never panics
  claim is_exposure(wiring.links, before, after, gates, supply_after, result, [])

  var is_exposed = List.filled(wiring.node_count(), false), waiting = List<Size>()
  for i, link in wiring.links {
    invariant every node in waiting { node < is_exposed.size }

    if may_break(before[i], after[i]) {
      if gates[link.from] != link.to { waiting.push(link.to) }
      if gates[link.to] != link.from { waiting.push(link.from) }
    }
  }

  while waiting.pop() is some(node) {
    invariant is_exposure(wiring.links, before, after, gates, supply_after, is_exposed, waiting)
    invariant every next in waiting { next < is_exposed.size }

    if is_exposed[node] or supply_after[node] != :uncertain { continue }
    is_exposed[node] = true
    for at, i in wiring.links_at[node] {
      invariant every k in 0..at {
        j = wiring.links_at[node][k]
        far_end = wiring.links[j].other_end(node)
        if before[j] != :open and gates[node] != far_end { waiting.has(far_end) }
      }

      next = wiring.links[i].other_end(node)
      if before[i] != :open and gates[node] != next { waiting.push(next) }
    }
  }

  is_exposed
}

// Returns each node's outlook, if the links move from `before` to `after`.
pub fn outlooks(
  wiring: Wiring,
  before: [Position],
  after: [Position],
  origin: Size,
) -> List<Outlook> {
  require before.size == wiring.links.size, after.size == wiring.links.size
  require origin < wiring.node_count()
  claim never panics
  claim result.size == wiring.node_count()
  claim every node, outlook in result {
    is_outlook(wiring.links, before, after, origin, node, outlook)
  }

  supply_before = trace_from(wiring, before, origin)
  supply_after = trace_from(wiring, after, origin)

  // Gates take a while to find, and only matter if a link may break beside an uncertain node.
  needs_gates = any i, link in wiring.links {
    may_break(before[i], after[i])
      and (supply_after[link.from] == :uncertain or supply_after[link.to] == :uncertain)
  }

  gates = if needs_gates {
    gates_of(wiring, before.map(position => position != :open), origin)
  } else {
    no_gates(wiring, origin)
  }

  is_exposed = exposed_nodes(wiring, before, after, gates, supply_after)
  prove every node in 0..wiring.node_count() {
    is_outlook(wiring.links, before, after, origin, node, Outlook {
      before: supply_before[node],
      after: supply_after[node],
      risk: node_risk(supply_before[node], supply_after[node], is_exposed[node]),
    })
  } by {
    risk_is_right(wiring.links, before, after, origin, gates, supply_after, is_exposed, node)
  }

  List.filled_by(wiring.node_count(), node => {
    Outlook {
      before: supply_before[node],
      after: supply_after[node],
      risk: node_risk(supply_before[node], supply_after[node], is_exposed[node]),
    }
  })
}
