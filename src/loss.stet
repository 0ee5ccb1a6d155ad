// Works out which nodes would lose one phase's supply if its switches moved.
part proofs/loss

import ./supply {
  Position, Supply, closed, closing_keeps_joined, could_be, not_open, supply_at,
  supply_never_misleads, trace_from,
}
import ./wiring {
  Link, Steps, Wiring, is_joined, is_within, link_joins, start_is_joined, within_is_joined,
}

pub type Risk = safe | may_lose | will_lose

pub data Outlook { before: Supply, after: Supply, risk: Risk }

// The real state of each link before the changes, and after them.
pub spec data Reality { before: [Bool], after: [Bool] }

// Whether things could really be so. A switch that's unknown and isn't moved stays as it is.
pub spec fn is_possible(real: Reality, before: [Position], after: [Position]) -> Bool {
  before.size == after.size
    and could_be(before, real.before)
    and could_be(after, real.after)
    and every i in 0..before.size {
      if before[i] == :unknown and after[i] == :unknown { real.before[i] == real.after[i] }
    }
}

pub spec fn loses_supply(links: [Link], real: Reality, origin: Size, node: Int) -> Bool {
  is_joined(links, real.before, [origin], node) and not is_joined(links, real.after, [origin], node)
}

// Whether `outlook` is right for this node.
pub spec fn is_outlook(
  links: [Link],
  before: [Position],
  after: [Position],
  origin: Size,
  node: Int,
  outlook: Outlook,
) -> Bool {
  outlook.before == supply_at(links, before, origin, node)
    and outlook.after == supply_at(links, after, origin, node)
    and (outlook.risk == :will_lose) == (outlook.before == :live and outlook.after == :disconnected)
    and if outlook.risk == :safe {
      // It keeps its supply, however the unknown switches really stand.
      every real: Reality {
        if is_possible(real, before, after) { not loses_supply(links, real, origin, node) }
      }
    } else {
      outlook.before != :disconnected and outlook.after != :live
    }
}

table risk_of(before: Supply, after: Supply, is_exposed: Bool) -> Risk {
  :disconnected | _             | _     => :safe
  _             | :live         | _     => :safe
  :live         | :disconnected | _     => :will_lose
  :uncertain    | :uncertain    | false => :safe
  _             | _             | _     => :may_lose
}

// Whether a link could stop conducting as its position changes.
fn may_break(before: Position, after: Position) -> Bool {
  before != after and before != :open and after != :closed
}

// Returns the ends of the links that may break, where such a link could have been feeding that end
// and the end's supply is now uncertain.
fn exposed_ends(
  wiring: Wiring,
  before: [Position],
  after: [Position],
  origin: Size,
  supply_after: [Supply],
) -> List<Size> {
  require before.size == wiring.links.size, after.size == wiring.links.size
  require supply_after.size == wiring.node_count(), origin < wiring.node_count()
  claim never panics
  claim every end in result { end < wiring.node_count() }
  claim every i in 0..wiring.links.size {
    has_exposed_ends(wiring.links, before, after, origin, supply_after, i, result)
  }

  var ends = List<Size>()
  for i, link in wiring.links {
    if not may_break(before[i], after[i]) { continue }
    if supply_after[link.from] != :uncertain and supply_after[link.to] != :uncertain { continue }

    // A link can only feed one end if power could reach the other end without it.
    var others = before.map(position => position != :open)
    others[i] = false
    is_reached = wiring.reached(others, [origin])
    if is_reached[link.from] { ends.push(link.to) }
    if is_reached[link.to] { ends.push(link.from) }
  }

  ends
}

// A node that's uncertain both before and after may still lose supply, if it had two possible feeds
// and only the one that's cut was real. This flags all such nodes. It can flag more where they
// have a second route, since an exact answer would mean trying every state of the unknown switches.
fn exposed_nodes(
  wiring: Wiring,
  before: [Position],
  after: [Position],
  origin: Size,
  supply_after: [Supply],
) -> List<Bool> {
  require before.size == wiring.links.size, after.size == wiring.links.size
  require supply_after.size == wiring.node_count(), origin < wiring.node_count()
  claim never panics
  claim is_exposure(wiring.links, before, after, origin, supply_after, result)

  ends = exposed_ends(wiring, before, after, origin, supply_after)
  spreads = List.filled_by(after.size, i => {
    link = wiring.links[i]
    before[i] != :open
      and after[i] != :open
      and supply_after[link.from] == :uncertain
      and supply_after[link.to] == :uncertain
  })

  prove every at in 0..ends.size { is_joined(wiring.links, spreads, ends, ends[at]) }

  prove every i, link in wiring.links {
    if spreads[i] {
      is_joined(wiring.links, spreads, ends, link.from)
        == is_joined(wiring.links, spreads, ends, link.to)
    }
  } by {
    link_joins(wiring.links, spreads, ends, i)
  }

  wiring.reached(spreads, ends)
}

// Returns each node's outlook, if the links move from `before` to `after`.
pub fn outlooks(
  wiring: Wiring,
  before: [Position],
  after: [Position],
  origin: Size,
) -> List<Outlook> {
  require before.size == wiring.links.size, after.size == wiring.links.size
  require origin < wiring.node_count()
  claim never panics
  claim result.size == wiring.node_count()
  claim every node, outlook in result {
    is_outlook(wiring.links, before, after, origin, node, outlook)
  }

  supply_before = trace_from(wiring, before, origin)
  supply_after = trace_from(wiring, after, origin)
  is_exposed = exposed_nodes(wiring, before, after, origin, supply_after)
  prove every node in 0..wiring.node_count() {
    is_outlook(wiring.links, before, after, origin, node, Outlook {
      before: supply_before[node],
      after: supply_after[node],
      risk: risk_of(supply_before[node], supply_after[node], is_exposed[node]),
    })
  } by {
    risk_is_right(wiring.links, before, after, origin, supply_after, is_exposed, node)
  }

  List.filled_by(wiring.node_count(), node => {
    Outlook {
      before: supply_before[node],
      after: supply_after[node],
      risk: risk_of(supply_before[node], supply_after[node], is_exposed[node]),
    }
  })
}
