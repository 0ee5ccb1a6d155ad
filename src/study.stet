// Answers a dispatcher's question about the network, one phase at a time.
import ./network { Network, Section, grid }
import ./phases { Phase }
import ./snapshot { Name }
import ./supply { Position, Supply, supply_at, trace_from }

pub data Answer { phases: List<PhaseAnswer> }
pub data PhaseAnswer { phase: Phase, feed: Feed }

// `possible_sources` are those that feed the section only if some unknown switch is closed.
pub data Feed { supply: Supply, sources: List<Name>, possible_sources: List<Name> }

fn feed_of(network: Network, positions: [Position], node: Size, supply: Supply) -> Feed {
  claim result.supply == supply

  // Trace back from the section with the sources open, or the grid would lead to all of them.
  source_links = network.wiring.links_at[grid]
  var without_sources = copy positions
  for link in source_links { without_sources[link] = :open }
  ties = trace_from(network.wiring, without_sources, node)

  var feed = Feed { supply, sources: [], possible_sources: [] }
  for link in source_links {
    if positions[link] != :closed { continue }
    :source(name) = network.devices[link] else panic("only sources are linked to the grid")
    match ties[network.wiring.links[link].to] {
      :live => feed.sources.push(name)
      :uncertain => feed.possible_sources.push(name)
      :disconnected => {}
    }
  }

  feed
}

pub fn answer(network: Network, section: Section) -> Answer uses nothing {
  claim every given in result.phases {
    given.feed.supply
      == supply_at(network.wiring.links, network.positions(given.phase), grid, section.node)
  }

  var phases = List<PhaseAnswer>()
  for phase in section.phases.list() {
    positions = network.positions(phase)
    supply = trace_from(network.wiring, positions, grid)[section.node]
    phases.push(PhaseAnswer { phase, feed: feed_of(network, positions, section.node, supply) })
  }

  Answer { phases }
}
