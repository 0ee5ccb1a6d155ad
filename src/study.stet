// Answers a dispatcher's question, by putting together its sources, loops and counts.
import ./changes { imagine, imagined, move_poles_once }
import ./counts { Counts, Losses, Outlooks }
import ./loops { NewLoop }
import ./network { Network }
import ./phases { Phase }
import ./question { Question }
import ./sources { Feed, agrees_with_sources, feed_of, is_feed }

pub data Answer {
  phases: List<PhaseAnswer>,
  loops: List<NewLoop>,
  customers: Counts,
  losses: Losses,
}

pub data PhaseAnswer { phase: Phase, before: Feed, after: Feed }

// Whether `given` has the section's supply and sources, before the changes and after them.
spec fn is_phase_answer(network: Network, question: Question, given: PhaseAnswer) -> Bool {
  before = network.positions(given.phase)
  after = imagined(before, given.phase, question.changes)
  is_feed(network, before, question.section.node, given.before)
    and is_feed(network, after, question.section.node, given.after)
}

// The rules' numbers are those in NOTES.md.
pub fn answer(network: Network, question: Question) -> Answer uses nothing {
  proved require question.section.node < network.wiring.node_count()
  proved require loops.are_switches(network, question.changes), move_poles_once(question.changes)
  claim never panics

  // Rules 1 and 2: each of the section's phases has the right supply, and the sources to match.
  claim result.phases.map(given => given.phase) == question.section.phases.list()
  claim every given in result.phases { is_phase_answer(network, question, given) }
  claim every given in result.phases {
    agrees_with_sources(given.before) and agrees_with_sources(given.after)
  }

  // Rules 3 and 4: everyone who could lose supply is counted, and only once.
  claim counts.are_counts(network, question.changes, result.customers)

  // Rule 9 rests on these: a list is made from the same losses as the counts.
  claim counts.are_losses(network, question.changes, result.losses)
  claim counts.are_counts_of(network, result.losses, result.customers)

  // Rule 5: every loop is reported, and none that lasts is called temporary.
  claim loops.are_loops(network, question.changes, result.loops)
  claim loops.misses_no_loop_at_closing(network, question.changes, result.loops)
  claim loops.misses_no_lasting_loop(network, question.changes, result.loops)
  claim loops.no_temporary_loop_lasts(network, question.changes, result.loops)

  // Rule 8: no two loops differ only in their phases.
  claim loops.are_listed_once(result.loops)

  Question { section, changes } = question
  outlooks = Outlooks.new(network, changes)
  var phases = List<PhaseAnswer>()
  for phase in section.phases.list() {
    positions = network.positions(phase)
    outlook = outlooks.on(phase)[section.node]
    phases.push(PhaseAnswer {
      phase,
      before: feed_of(network, positions, section.node, outlook.before),
      after: feed_of(network, imagine(positions, phase, changes), section.node, outlook.after),
    })
  }

  losses = counts.losses_in(proof_only(network), proof_only(changes), outlooks)
  Answer {
    phases,
    loops: loops.new_loops(network, changes),
    customers: counts.count_customers(network, proof_only(changes), losses),
    losses,
  }
}
