part of wiring

spec fn is_sound(links: [Link], conducts: [Bool], start: Size, is_reached: [Bool]) -> Bool {
  every node in 0..is_reached.size {
    if is_reached[node] { is_joined(links, conducts, start, node) }
  }
}

// The queue has just the nodes that have been reached.
spec fn is_queued(is_reached: [Bool], queue: [Size]) -> Bool {
  (every node in queue { node < is_reached.size and is_reached[node] })
    and every node in 0..is_reached.size {
      if is_reached[node] {
        any queued in queue { queued == node }
      }
    }
}

// The search has followed every link at `node` that conducts.
spec fn has_spread(links: [Link], conducts: [Bool], is_reached: [Bool], node: Int) -> Bool {
  every i, link in links {
    if i < conducts.size and conducts[i] and (link.from == node or link.to == node) {
      link.from < is_reached.size
        and is_reached[link.from]
        and link.to < is_reached.size
        and is_reached[link.to]
    }
  }
}

// The start is marked, and no link that conducts leads out of what's marked.
spec fn is_settled(links: [Link], conducts: [Bool], start: Size, marks: [Bool]) -> Bool {
  start < marks.size and marks[start] and every i, link in links {
    link.from < marks.size
      and link.to < marks.size
      and if i < conducts.size and conducts[i] { marks[link.from] == marks[link.to] }
  }
}

pub proof fn within_is_joined(
  links: [Link],
  conducts: [Bool],
  start: Size,
  node: Int,
  steps: Steps,
) {
  require is_within(links, conducts, start, node, steps.count)
  claim is_joined(links, conducts, start, node)
}

pub proof fn start_is_joined(links: [Link], conducts: [Bool], start: Size) {
  claim is_joined(links, conducts, start, start)
}

pub proof fn link_joins(links: [Link], conducts: [Bool], start: Size, i: Int) {
  require 0 <= i < links.size, i < conducts.size, conducts[i]
  claim is_joined(links, conducts, start, links[i].from)
    == is_joined(links, conducts, start, links[i].to)

  link = links[i]
  prove every steps: Steps {
    if is_within(links, conducts, start, link.from, steps.count) {
      is_joined(links, conducts, start, link.to)
    }
  } by {
    within_is_joined(links, conducts, start, link.to, Steps { count: max(steps.count, 0) + 1 })
  }

  prove every steps: Steps {
    if is_within(links, conducts, start, link.to, steps.count) {
      is_joined(links, conducts, start, link.from)
    }
  } by {
    within_is_joined(links, conducts, start, link.from, Steps { count: max(steps.count, 0) + 1 })
  }
}

proof fn settled_has_all_within(
  links: [Link],
  conducts: [Bool],
  start: Size,
  marks: [Bool],
  steps: Int,
) {
  require is_settled(links, conducts, start, marks)
  claim every node in 0..marks.size {
    if is_within(links, conducts, start, node, steps) { marks[node] }
  }

  decreases steps

  if steps > 0 {
    settled_has_all_within(links, conducts, start, marks, steps - 1)
  }
}

proof fn settled_has_all_joined(links: [Link], conducts: [Bool], start: Size, marks: [Bool]) {
  require is_settled(links, conducts, start, marks)
  claim every node in 0..marks.size {
    if is_joined(links, conducts, start, node) { marks[node] }
  }

  prove every steps: Steps {
    every node in 0..marks.size {
      if is_within(links, conducts, start, node, steps.count) { marks[node] }
    }
  } by {
    settled_has_all_within(links, conducts, start, marks, steps.count)
  }
}

spec fn is_on_the_way(to: Size, onward: [Size?], node: Size) -> Bool {
  node == to or node < onward.size and onward[node] is not none
}

spec fn on_the_way(to: Size, onward: [Size?]) -> [Bool] {
  range_list(0, onward.size).map(node => node == to or onward[node] is not none)
}

// Each node that a route's search has come to has a link that conducts, to another such node.
spec fn leads_to(
  links: [Link],
  conducts: [Bool],
  to: Size,
  onward: [Size?],
  queue: [Size],
) -> Bool {
  (every node in queue { is_on_the_way(to, onward, node) }) and every node, next in onward {
    if next is some(i) {
      links.get(i) is some(link)
        and conducts.get(i) == true
        and (link.from == node and is_on_the_way(to, onward, link.to)
          or link.to == node and is_on_the_way(to, onward, link.from))
    }
  }
}

// A route's ends are joined in any other state too, unless one of its links doesn't conduct there.
pub proof fn route_joins(
  links: [Link],
  conducts: [Bool],
  other: [Bool],
  from: Size,
  route: [Size],
) {
  claim if end_of(links, conducts, from, route) is some(to) {
    is_joined(links, other, from, to)
      or any link in route { conducts.get(link) == true and other.get(link) != true }
  }

  decreases route.size

  if route.last() is some(last) {
    route_joins(links, conducts, other, from, route[..route.size - 1])
    if last < links.size and other.get(last) == true { link_joins(links, other, from, last) }
  }
}
