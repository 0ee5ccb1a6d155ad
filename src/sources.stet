// Names the sources that feed a section, on one phase.
part sources_terms, proofs/sources

import ./network { Network }
import ./sections { grid }
import ./snapshot { Name }
import ./supply { Position, Supply, closed, not_open, supply_at, trace_from }
import ./wiring { Link, Steps, is_joined, is_within, link_joins, start_is_joined }

// `possible_sources` are those that feed the section only if some unknown switch is closed.
pub data Feed { supply: Supply, sources: List<Name>, possible_sources: List<Name> }

// The caller has already traced the node's `supply` from the grid.
pub fn feed_of(network: Network, positions: [Position], node: Size, supply: Supply) -> Feed {
  require positions.size == network.devices.size, node < network.wiring.node_count()
  proved require node != grid, are_sources_known(network, positions)
  proved require supply == supply_at(network.wiring.links, positions, grid, node)
  claim never panics
  claim is_feed(network, positions, node, result)
  claim agrees_with_sources(result)

  // Trace back from the section with the sources open, or the grid would lead to all of them.
  source_links = network.wiring.links_at[grid]
  var without_sources = copy positions
  for at, link in source_links {
    invariant without_sources.size == positions.size and every i in 0..positions.size {
      without_sources[i] == if source_links[..at].has(i) { Position.open } else { positions[i] }
    }

    without_sources[link] = :open
  }

  prove without_sources == with_sources_open(network, positions)
  ties = trace_from(network.wiring, without_sources, node)

  var feed = Feed { supply, sources: [], possible_sources: [] }
  for at, link in source_links {
    invariant feed.supply == supply
    invariant are_sources_among(network, source_links[..at], positions, node, :live, feed.sources)
    invariant are_sources_among(
      network,
      source_links[..at],
      positions,
      node,
      :uncertain,
      feed.possible_sources,
    )

    if positions[link] != :closed { continue }
    :source(name) = network.devices[link] else panic("only sources are linked to the grid")
    match ties[network.wiring.links[link].to] {
      :live => feed.sources.push(name)
      :uncertain => feed.possible_sources.push(name)
      :disconnected => {}
    }
  }

  proof sources_agree(network, positions, node, feed)
  feed
}
