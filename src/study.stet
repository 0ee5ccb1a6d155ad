// Answers a dispatcher's question about the network, one phase at a time.
import ./changes { imagine, imagined }
import ./network { Network, grid }
import ./phases { Phase }
import ./question { Question }
import ./snapshot { Name }
import ./supply { Position, Supply, supply_at, trace_from }

pub data Answer { phases: List<PhaseAnswer> }
pub data PhaseAnswer { phase: Phase, before: Feed, after: Feed }

// `possible_sources` are those that feed the section only if some unknown switch is closed.
pub data Feed { supply: Supply, sources: List<Name>, possible_sources: List<Name> }

fn feed_of(network: Network, positions: [Position], node: Size, supply: Supply) -> Feed {
  claim result.supply == supply

  // Trace back from the section with the sources open, or the grid would lead to all of them.
  source_links = network.wiring.links_at[grid]
  var without_sources = copy positions
  for link in source_links { without_sources[link] = :open }
  ties = trace_from(network.wiring, without_sources, node)

  var feed = Feed { supply, sources: [], possible_sources: [] }
  for link in source_links {
    if positions[link] != :closed { continue }
    :source(name) = network.devices[link] else panic("only sources are linked to the grid")
    match ties[network.wiring.links[link].to] {
      :live => feed.sources.push(name)
      :uncertain => feed.possible_sources.push(name)
      :disconnected => {}
    }
  }

  feed
}

pub fn answer(network: Network, question: Question) -> Answer uses nothing {
  claim result.phases.map(given => given.phase) == question.section.phases.list()
  claim every given in result.phases {
    before = network.positions(given.phase)
    after = imagined(before, given.phase, question.changes)
    given.before.supply == supply_at(network.wiring.links, before, grid, question.section.node)
      and given.after.supply == supply_at(network.wiring.links, after, grid, question.section.node)
  }

  node = question.section.node
  var phases = List<PhaseAnswer>()
  for phase in question.section.phases.list() {
    before = network.positions(phase)
    after = imagine(before, phase, question.changes)
    phases.push(PhaseAnswer {
      phase,
      before: feed_of(network, before, node, trace_from(network.wiring, before, grid)[node]),
      after: feed_of(network, after, node, trace_from(network.wiring, after, grid)[node]),
    })
  }

  Answer { phases }
}
