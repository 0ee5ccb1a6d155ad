// The terms in which sources.stet's claims say that a feed names the right sources.
part of sources

spec fn are_sources_known(network: Network, positions: [Position]) -> Bool {
  every link, device in network.devices {
    if device is :source(_) { positions.get(link) != :unknown }
  }
}

spec fn with_sources_open(network: Network, positions: [Position]) -> [Position] {
  range_list(0, positions.size).map(link => {
    if network.devices.get(link) is some(:source(_)) { Position.open } else { positions[link] }
  })
}

// The supply that `node` gets from the source at `link`, by a route that stays out of the grid.
spec fn supply_from(network: Network, positions: [Position], link: Int, node: Size) -> Supply {
  source = network.wiring.links.get(link) else return :disconnected
  if positions.get(link) != :closed { return :disconnected }
  supply_at(network.wiring.links, with_sources_open(network, positions), node, source.to)
}

// Whether `names` are just those of the sources whose supply to `node` is `supply`.
spec fn are_sources(
  network: Network,
  positions: [Position],
  node: Size,
  supply: Supply,
  names: [Name],
) -> Bool {
  (every link, device in network.devices {
    if device is :source(name) and supply_from(network, positions, link, node) == supply {
      names.has(name)
    }
  })
    and every name in names {
      any link, device in network.devices {
        device == :source(name) and supply_from(network, positions, link, node) == supply
      }
    }
}

pub spec fn is_feed(network: Network, positions: [Position], node: Size, feed: Feed) -> Bool {
  feed.supply == supply_at(network.wiring.links, positions, grid, node)
    and are_sources(network, positions, node, :live, feed.sources)
    and are_sources(network, positions, node, :uncertain, feed.possible_sources)
}

// A live phase has a source, an uncertain one has only possible sources, and a disconnected one has
// neither.
pub spec fn agrees_with_sources(feed: Feed) -> Bool {
  match feed.supply {
    :live => feed.sources.size > 0
    :uncertain => feed.sources.size == 0 and feed.possible_sources.size > 0
    :disconnected => feed.sources.size == 0 and feed.possible_sources.size == 0
  }
}
