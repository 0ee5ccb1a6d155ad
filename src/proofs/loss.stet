part of loss

// Whether link `i` may break, and could have been feeding `end` from its `other` end.
spec fn is_exposed_end(
  links: [Link],
  before: [Position],
  after: [Position],
  origin: Size,
  supply_after: [Supply],
  i: Int,
  end: Int,
  other: Int,
) -> Bool {
  0 <= i < before.size
    and i < after.size
    and may_break(before[i], after[i])
    and supply_after.get(end) == :uncertain
    and is_joined(links, not_open(before).with_item_at(i, false), [origin], other)
}

spec fn has_exposed_ends(
  links: [Link],
  before: [Position],
  after: [Position],
  origin: Size,
  supply_after: [Supply],
  i: Int,
  ends: [Size],
) -> Bool {
  link = links.get(i) else return true
  (if is_exposed_end(links, before, after, origin, supply_after, i, link.to, link.from) {
    ends.has(link.to)
  })
    and (if is_exposed_end(links, before, after, origin, supply_after, i, link.from, link.to) {
      ends.has(link.from)
    })
}

// The flags cover each exposed end, and spread from there among the uncertain nodes.
spec fn is_exposure(
  links: [Link],
  before: [Position],
  after: [Position],
  origin: Size,
  supply_after: [Supply],
  is_exposed: [Bool],
) -> Bool {
  before.size == links.size
    and after.size == links.size
    and is_exposed.size == supply_after.size
    and every i, link in links {
      link.from < is_exposed.size
        and link.to < is_exposed.size
        and (if is_exposed_end(links, before, after, origin, supply_after, i, link.to, link.from) {
          is_exposed[link.to]
        })
        and (if is_exposed_end(links, before, after, origin, supply_after, i, link.from, link.to) {
          is_exposed[link.from]
        })
        and (if before[i] != :open
            and after[i] != :open
            and supply_after[link.from] == :uncertain
            and supply_after[link.to] == :uncertain {
              is_exposed[link.from] == is_exposed[link.to]
            })
    }
}

spec fn is_trace(links: [Link], positions: [Position], origin: Size, supplies: [Supply]) -> Bool {
  every node in 0..supplies.size { supplies[node] == supply_at(links, positions, origin, node) }
}

// A walk that hasn't yet reached both ends of link `i` hasn't used that link.
proof fn short_walks_avoid(links: [Link], conducts: [Bool], starts: [Size], i: Int, steps: Int) {
  require 0 <= i < links.size, conducts.size == links.size
  require not is_within(links, conducts, starts, links[i].from, steps)
    or not is_within(links, conducts, starts, links[i].to, steps)
  claim every node: Size {
    if is_within(links, conducts, starts, node, steps) {
      is_within(links, conducts.with_item_at(i, false), starts, node, steps)
    }
  }

  decreases steps

  if steps > 0 { short_walks_avoid(links, conducts, starts, i, steps - 1) }
}

// The link by which a shortest walk arrives at `end` is one that could have been feeding it.
proof fn last_link_could_feed(
  links: [Link],
  before: [Position],
  conducts: [Bool],
  origin: Size,
  i: Int,
  end: Size,
  other: Size,
  steps: Int,
) {
  require 0 <= i < links.size, before.size == links.size, could_be(before, conducts)
  require links[i].from == end or links[i].to == end
  require is_within(links, conducts, [origin], other, steps),
    not is_within(links, conducts, [origin], end, steps)
  claim is_joined(links, not_open(before).with_item_at(i, false), [origin], other)

  short_walks_avoid(links, conducts, [origin], i, steps)
  closing_keeps_joined(
    links,
    conducts.with_item_at(i, false),
    not_open(before).with_item_at(i, false),
    [origin],
    other,
  )
}

// A node that had supply still has it, or else is plainly cut off or is flagged.
proof fn losses_are_flagged(
  links: [Link],
  before: [Position],
  after: [Position],
  origin: Size,
  supply_after: [Supply],
  is_exposed: [Bool],
  real: Reality,
  node: Size,
  steps: Int,
) {
  require is_possible(real, before, after), is_trace(links, after, origin, supply_after)
  require is_exposure(links, before, after, origin, supply_after, is_exposed),
    node < is_exposed.size
  require is_within(links, real.before, [origin], node, steps)
  claim is_joined(links, real.after, [origin], node)
    or supply_after[node] == :disconnected
    or is_exposed[node]
  decreases steps

  if steps <= 0 {
    // The node is the origin, which always has supply.
    start_is_joined(links, real.after, [origin], 0)
  } else if is_within(links, real.before, [origin], node, steps - 1) {
    losses_are_flagged(
      links,
      before,
      after,
      origin,
      supply_after,
      is_exposed,
      real,
      node,
      steps - 1,
    )
  } else {
    prove every i, link in links {
      if real.before[i]
          and (link.from == node or link.to == node)
          and is_within(links, real.before, [origin], link.other_end(node), steps - 1) {
        is_joined(links, real.after, [origin], node)
          or supply_after[node] == :disconnected
          or is_exposed[node]
      }
    } by {
      other = link.other_end(node)
      if may_break(before[i], after[i]) {
        last_link_could_feed(links, before, real.before, origin, i, node, other, steps - 1)
      } else {
        losses_are_flagged(
          links,
          before,
          after,
          origin,
          supply_after,
          is_exposed,
          real,
          other,
          steps - 1,
        )
        link_joins(links, real.after, [origin], i)
        link_joins(links, not_open(after), [origin], i)

        // If the other end really has supply, it isn't called disconnected.
        supply_never_misleads(links, after, real.after, origin, other)
      }
    }
  }
}

proof fn risk_is_right(
  links: [Link],
  before: [Position],
  after: [Position],
  origin: Size,
  supply_after: [Supply],
  is_exposed: [Bool],
  node: Size,
) {
  require is_trace(links, after, origin, supply_after)
  require is_exposure(links, before, after, origin, supply_after, is_exposed),
    node < is_exposed.size
  claim {
    supply = supply_at(links, before, origin, node)
    risk = risk_of(supply, supply_after[node], is_exposed[node])
    is_outlook(links, before, after, origin, node, Outlook {
      before: supply,
      after: supply_after[node],
      risk,
    })
  }

  prove every real: Reality {
    if is_possible(real, before, after) and loses_supply(links, real, origin, node) {
      supply_at(links, before, origin, node) != :disconnected
        and supply_after[node] != :live
        and (supply_after[node] == :disconnected or is_exposed[node])
    }
  } by {
    prove every steps: Steps {
      if is_within(links, real.before, [origin], node, steps.count) {
        supply_after[node] == :disconnected or is_exposed[node]
      }
    } by {
      losses_are_flagged(
        links, before, after, origin, supply_after, is_exposed, real, node, steps.count,
      )
    }
  }
}
