part of loss

// Whether link `i` could have been feeding `end` from its `other` end, and may stop doing so.
spec fn exposes(
  before: [Position],
  after: [Position],
  gates: [Size],
  is_exposed: [Bool],
  i: Int,
  end: Size,
  other: Size,
) -> Bool {
  0 <= i < before.size
    and i < after.size
    and before[i] != :open
    and gates.get(other) != end
    and (may_break(before[i], after[i]) or is_exposed.get(other) == true)
}

// Each uncertain end that link `i` exposes is flagged, or is `waiting` to be.
spec fn is_followed(
  links: [Link],
  before: [Position],
  after: [Position],
  gates: [Size],
  supply_after: [Supply],
  is_exposed: [Bool],
  waiting: [Size],
  i: Int,
) -> Bool {
  link = links.get(i) else return true
  link.from < is_exposed.size
    and link.to < is_exposed.size
    and is_exposed.size == supply_after.size
    and (if exposes(before, after, gates, is_exposed, i, link.to, link.from) {
      is_exposed[link.to] or supply_after[link.to] != :uncertain or waiting.has(link.to)
    })
    and (if exposes(before, after, gates, is_exposed, i, link.from, link.to) {
      is_exposed[link.from] or supply_after[link.from] != :uncertain or waiting.has(link.from)
    })
}

spec fn is_exposure(
  links: [Link],
  before: [Position],
  after: [Position],
  gates: [Size],
  supply_after: [Supply],
  is_exposed: [Bool],
  waiting: [Size],
) -> Bool {
  before.size == links.size
    and after.size == links.size
    and is_exposed.size == supply_after.size
    and every i in 0..links.size {
      is_followed(links, before, after, gates, supply_after, is_exposed, waiting, i)
    }
}

spec fn is_trace(links: [Link], positions: [Position], origin: Size, supplies: [Supply]) -> Bool {
  every node in 0..supplies.size { supplies[node] == supply_at(links, positions, origin, node) }
}

// A node that had supply still has it, or else is plainly cut off or is flagged.
proof fn losses_are_flagged(
  links: [Link],
  before: [Position],
  after: [Position],
  origin: Size,
  gates: [Size],
  supply_after: [Supply],
  is_exposed: [Bool],
  real: Reality,
  node: Size,
  steps: Int,
) {
  require is_possible(real, before, after), is_trace(links, after, origin, supply_after)
  require is_exposure(links, before, after, gates, supply_after, is_exposed, []),
    node < is_exposed.size
  require are_gates(links, real.before, origin, gates)
  require is_within(links, real.before, origin, node, steps)
  claim is_joined(links, real.after, origin, node)
    or supply_after[node] == :disconnected
    or is_exposed[node]
  decreases steps

  if steps <= 0 {
    // The node is the origin, which always has supply.
    start_is_joined(links, real.after, origin)
  } else if is_within(links, real.before, origin, node, steps - 1) {
    losses_are_flagged(
      links,
      before,
      after,
      origin,
      gates,
      supply_after,
      is_exposed,
      real,
      node,
      steps - 1,
    )
  } else {
    prove every i, link in links {
      if real.before[i]
          and (link.from == node or link.to == node)
          and is_within(links, real.before, origin, link.other_end(node), steps - 1) {
        is_joined(links, real.after, origin, node)
          or supply_after[node] == :disconnected
          or is_exposed[node]
      }
    } by {
      other = link.other_end(node)

      // The walk came to `other` first, so this node isn't its gate.
      gate_comes_first(links, real.before, origin, gates, steps - 1)
      if not may_break(before[i], after[i]) {
        losses_are_flagged(
          links,
          before,
          after,
          origin,
          gates,
          supply_after,
          is_exposed,
          real,
          other,
          steps - 1,
        )
        link_joins(links, real.after, origin, i)

        // If the other end really has supply, it isn't called disconnected.
        supply_never_misleads(links, after, real.after, origin, other)
      }
    }
  }
}

proof fn risk_is_right(
  links: [Link],
  before: [Position],
  after: [Position],
  origin: Size,
  gates: [Size],
  supply_after: [Supply],
  is_exposed: [Bool],
  node: Size,
) {
  require is_trace(links, after, origin, supply_after),
    are_gates(links, not_open(before), origin, gates)
  require is_exposure(links, before, after, gates, supply_after, is_exposed, []),
    node < is_exposed.size
  claim {
    supply = supply_at(links, before, origin, node)
    risk = node_risk(supply, supply_after[node], is_exposed[node])
    is_outlook(links, before, after, origin, node, Outlook {
      before: supply,
      after: supply_after[node],
      risk,
    })
  }

  prove every real: Reality {
    if is_possible(real, before, after) and loses_supply(links, real, origin, node) {
      supply_at(links, before, origin, node) != :disconnected
        and supply_after[node] != :live
        and (supply_after[node] == :disconnected or is_exposed[node])
    }
  } by {
    prove every steps: Steps {
      if is_within(links, real.before, origin, node, steps.count) {
        supply_after[node] == :disconnected or is_exposed[node]
      }
    } by {
      losses_are_flagged(
        links, before, after, origin, gates, supply_after, is_exposed, real, node, steps.count,
      )
    }
  }
}
