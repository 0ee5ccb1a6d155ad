// Which nodes are wired to which, and the one search that every trace is made of.
part proofs/wiring

// Power can flow along a link in either direction.
pub data Link { from: Size, to: Size }

pub type Wiring { pub readonly links: List<Link>, pub readonly links_at: List<List<Size>> }
  // Each link is listed at both of its ends, and nowhere else.
  claim every i, link in @links {
    link.from < @links_at.size
      and link.to < @links_at.size
      and @links_at[link.from].has(i)
      and @links_at[link.to].has(i)
  }
  claim every node, listed in @links_at {
    every i in listed {
      i < @links.size and (@links[i].from == node or @links[i].to == node)
    }
  }

pub fn Wiring.new(node_count: Size) -> Wiring {
  claim result.node_count() == node_count and result.links.is_empty()

  Wiring { links: [], links_at: List.filled(node_count, List<Size>()) }
}

pub fn Wiring.node_count(self) -> Size { @links_at.size }

pub fn Wiring.add(edit self, link: Link) {
  require link.from < @node_count(), link.to < @node_count()
  claim @links == old @links + [link] and @node_count() == (old self).node_count()

  @links_at[link.from].push(@links.size)
  @links_at[link.to].push(@links.size)
  @links.push(link)
}

pub fn Link.other_end(self, node: Size) -> Size {
  if node == @from { @to } else { @from }
}

// Whether a walk of at most `steps` links, which all conduct, leads from `start` to `node`.
pub spec fn is_within(links: [Link], conducts: [Bool], start: Size, node: Int, steps: Int) -> Bool {
  decreases steps

  if steps <= 0 { return node == start }
  is_within(links, conducts, start, node, steps - 1) or any i, link in links {
    i < conducts.size
      and conducts[i]
      and (link.to == node and is_within(links, conducts, start, link.from, steps - 1)
        or link.from == node and is_within(links, conducts, start, link.to, steps - 1))
  }
}

pub spec data Steps { count: Int }

// The same, for a walk of any length.
pub spec fn is_joined(links: [Link], conducts: [Bool], start: Size, node: Int) -> Bool {
  any steps: Steps { is_within(links, conducts, start, node, steps.count) }
}

// Returns a flag for each node, which is set if links that conduct join it to `start`.
pub fn Wiring.reached(self, conducts: [Bool], start: Size) -> List<Bool> {
  require conducts.size == @links.size, start < @node_count()
  claim result.size == @node_count()
  claim every node, is_reached in result { is_reached == is_joined(@links, conducts, start, node) }

  var is_reached = List.filled(@node_count(), false), queue: List<Size> = [start], done: Size = 0
  is_reached[start] = true
  while done < queue.size {
    // Only joined nodes are flagged, and each waits in the queue until its links are followed.
    invariant is_sound(@links, conducts, start, is_reached) and is_queued(is_reached, queue)

    node = queue[done]
    for at, i in @links_at[node] {
      invariant every k in 0..done { has_spread(@links, conducts, is_reached, queue[k]) }
      invariant every k in 0..at {
        j = @links_at[node][k]
        if conducts[j] { is_reached[@links[j].from] and is_reached[@links[j].to] }
      }

      next = @links[i].other_end(node)
      if conducts[i] and not is_reached[next] {
        proof link_joins(@links, conducts, start, i)
        is_reached[next] = true
        queue.push(next)
      }
    }

    done += 1
  }

  proof settled_has_all_joined(@links, conducts, start, is_reached)
  is_reached
}

// Where `route` leads from `from`. It's none unless each link conducts and meets the one before.
pub spec fn end_of(links: [Link], conducts: [Bool], from: Size, route: [Size]) -> Size? {
  claim if result is not none {
    every link in route { link < links.size }
  }

  last = route.last() else return from
  node = try end_of(links, conducts, from, route[..route.size - 1])
  link = try links.get(last)
  if conducts.get(last) != true { return none }
  if link.from == node { link.to } else if link.to == node { link.from } else { none }
}

// Returns the links of a shortest way from `from` to `to`, in order, using only links that conduct.
pub fn Wiring.route(self, conducts: [Bool], from: Size, to: Size) -> List<Size>? {
  require conducts.size == @links.size, from < @node_count(), to < @node_count()
  claim never panics
  claim if result is some(route) {
    end_of(@links, conducts, from, route) == to
  } else {
    not is_joined(@links, conducts, from, to)
  }

  // The search starts at `to`, so each node learns which link leads on toward there.
  var onward = List<Size?>.filled(@node_count(), none), queue: List<Size> = [to], done: Size = 0
  while from != to and onward[from] is none {
    invariant leads_to(@links, conducts, to, onward, queue)
    invariant is_queued(on_the_way(to, onward), queue) and done <= queue.size
    invariant every k in 0..done {
      has_spread(@links, conducts, on_the_way(to, onward), queue[k])
    }

    node = queue.get(done) else {
      // What the search never came to is cut off from `to`.
      proof settled_has_all_joined(
        @links,
        conducts,
        from,
        on_the_way(to, onward).map(is_on => not is_on),
      )
      return none
    }

    for at, i in @links_at[node] {
      invariant is_queued(on_the_way(to, onward), queue)
      invariant every k in 0..done {
        has_spread(@links, conducts, on_the_way(to, onward), queue[k])
      }

      invariant every k in 0..at {
        j = @links_at[node][k]
        if conducts[j] {
          is_on_the_way(to, onward, @links[j].from) and is_on_the_way(to, onward, @links[j].to)
        }
      }

      next = @links[i].other_end(node)
      if conducts[i] and next != to and onward[next] is none {
        onward[next] = i
        queue.push(next)
      }
    }

    done += 1
  }

  var route = List<Size>(), node = from
  while onward[node] is some(i) {
    invariant end_of(@links, conducts, from, route) == node and is_on_the_way(to, onward, node)

    route.push(i)
    node = @links[i].other_end(node)
  }

  route
}
