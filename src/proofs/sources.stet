// Shows that tracing back to each source agrees with tracing out from the grid.
part of sources

// Like `are_sources`, for just the sources at `links`.
spec fn are_sources_among(
  network: Network,
  links: [Size],
  positions: [Position],
  node: Size,
  supply: Supply,
  names: [Name],
) -> Bool {
  (every link in links {
    if network.devices.get(link) is some(:source(name))
        and supply_from(network, positions, link, node) == supply {
      names.has(name)
    }
  })
    and every name in names {
      any link in links {
        network.devices.get(link) == :source(name)
          and supply_from(network, positions, link, node) == supply
      }
    }
}

// Whether `inner` is `conducts` without the links that leave the grid, and no link leads into it.
spec fn is_off_grid(links: [Link], conducts: [Bool], inner: [Bool]) -> Bool {
  conducts.size == links.size and inner.size == links.size and every i, link in links {
    link.to != grid and inner[i] == (conducts[i] and link.from != grid)
  }
}

spec fn has_source(links: [Link], conducts: [Bool], inner: [Bool], node: Size) -> Bool {
  any i, link in links {
    link.from == grid and conducts.get(i) == true and is_joined(links, inner, node, link.to)
  }
}

// Whatever `node` reaches is fed just when `node` is.
proof fn reached_is_fed_alike(
  links: [Link],
  conducts: [Bool],
  inner: [Bool],
  node: Size,
  steps: Int,
) {
  require is_off_grid(links, conducts, inner)
  claim every other: Size {
    if is_within(links, inner, node, other, steps) {
      is_joined(links, conducts, grid, other) == is_joined(links, conducts, grid, node)
    }
  }

  decreases steps

  if steps > 0 {
    reached_is_fed_alike(links, conducts, inner, node, steps - 1)
    prove every i, link in links {
      if conducts[i] {
        is_joined(links, conducts, grid, link.from) == is_joined(links, conducts, grid, link.to)
      }
    } by {
      link_joins(links, conducts, grid, i)
    }
  }
}

// If `node` has no source, a walk from the grid never comes to anything that `node` reaches.
proof fn walks_stay_apart(links: [Link], conducts: [Bool], inner: [Bool], node: Size, steps: Int) {
  require is_off_grid(links, conducts, inner), not has_source(links, conducts, inner, node)
  claim every other: Size {
    if other != grid and is_within(links, conducts, grid, other, steps) {
      not is_joined(links, inner, node, other)
    }
  }

  decreases steps

  if steps > 0 {
    walks_stay_apart(links, conducts, inner, node, steps - 1)
    prove every i, link in links {
      if inner[i] {
        is_joined(links, inner, node, link.from) == is_joined(links, inner, node, link.to)
      }
    } by {
      link_joins(links, inner, node, i)
    }
  }
}

proof fn fed_only_by_sources(links: [Link], conducts: [Bool], inner: [Bool], node: Size) {
  require is_off_grid(links, conducts, inner), node != grid
  claim is_joined(links, conducts, grid, node) == has_source(links, conducts, inner, node)

  if has_source(links, conducts, inner, node) {
    start_is_joined(links, conducts, grid)
    prove every i, link in links {
      if link.from == grid and conducts[i] and is_joined(links, inner, node, link.to) {
        is_joined(links, conducts, grid, node)
      }
    } by {
      link_joins(links, conducts, grid, i)
      prove every steps: Steps {
        if is_within(links, inner, node, link.to, steps.count) {
          is_joined(links, conducts, grid, node)
        }
      } by {
        reached_is_fed_alike(links, conducts, inner, node, steps.count)
      }
    }
  } else {
    prove every steps: Steps { not is_within(links, conducts, grid, node, steps.count) } by {
      walks_stay_apart(links, conducts, inner, node, steps.count)
    }
  }
}

proof fn sources_agree(network: Network, positions: [Position], node: Size, feed: Feed) {
  require positions.size == network.devices.size, node != grid
  require are_sources_known(network, positions), is_feed(network, positions, node, feed)
  claim agrees_with_sources(feed)

  inner = with_sources_open(network, positions)
  fed_only_by_sources(network.wiring.links, closed(positions), closed(inner), node)
  fed_only_by_sources(network.wiring.links, not_open(positions), not_open(inner), node)
}
