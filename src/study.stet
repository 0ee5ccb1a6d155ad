// Answers a dispatcher's question, by putting together its sources, loops and counts.
import ./changes { imagine, imagined, move_poles_once }
import ./counts {
  Counts, Losses, Outlooks, are_counts, are_counts_of, are_losses, count_customers, losses_in,
}
import ./loops { NewLoop, are_switches, new_loops }
import ./network { Network }
import ./phases { Phase }
import ./question { Question }
import ./sources { Feed, agrees_with_sources, feed_of, is_feed, sources_agree }

pub data Answer {
  phases: List<PhaseAnswer>,
  loops: List<NewLoop>,
  customers: Counts,
  losses: Losses,
}

pub data PhaseAnswer { phase: Phase, before: Feed, after: Feed }

pub fn answer(network: Network, question: Question) -> Answer uses nothing {
  proved require question.section.node < network.wiring.node_count()
  proved require are_switches(network, question.changes), move_poles_once(question.changes)
  claim never panics
  claim are_counts(network, question.changes, result.customers)
  claim are_losses(network, question.changes, result.losses)
  claim are_counts_of(network, result.losses, result.customers)
  claim loops.are_loops(network, question.changes, result.loops)
  claim loops.are_listed_once(result.loops)
  claim loops.misses_no_loop_at_closing(network, question.changes, result.loops)
  claim loops.misses_no_lasting_loop(network, question.changes, result.loops)
  claim loops.no_temporary_loop_lasts(network, question.changes, result.loops)
  claim result.phases.map(given => given.phase) == question.section.phases.list()
  claim every given in result.phases {
    before = network.positions(given.phase)
    is_feed(network, before, question.section.node, given.before)
      and is_feed(
        network,
        imagined(before, given.phase, question.changes),
        question.section.node,
        given.after,
      )
  }

  claim every given in result.phases {
    agrees_with_sources(given.before) and agrees_with_sources(given.after)
  } by {
    before = network.positions(given.phase)
    sources_agree(network, before, question.section.node, given.before)
    sources_agree(
      network,
      imagined(before, given.phase, question.changes),
      question.section.node,
      given.after,
    )
  }

  outlooks = Outlooks.new(network, question.changes)
  node = question.section.node
  var phases = List<PhaseAnswer>()
  for phase in question.section.phases.list() {
    positions = network.positions(phase)
    outlook = outlooks.on(phase)[node]
    phases.push(PhaseAnswer {
      phase,
      before: feed_of(network, positions, node, outlook.before),
      after: feed_of(network, imagine(positions, phase, question.changes), node, outlook.after),
    })
  }

  losses = losses_in(proof_only(network), proof_only(question.changes), outlooks)
  Answer {
    phases,
    loops: new_loops(network, question.changes),
    customers: count_customers(network, proof_only(question.changes), losses),
    losses,
  }
}
