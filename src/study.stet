// Answers a dispatcher's question about the network, one phase at a time.
part study_terms, proofs/study

import ./changes { Change, imagine, imagined, move_poles_once }
import ./customers { has_flagged_service }
import ./loops { NewLoop, are_switches, new_loops }
import ./loss { Outlook, Reality, NodeRisk, is_outlook, is_possible, loses_supply }
import ./network { Network, grid }
import ./phases { Phase, Phases }
import ./question { Question }
import ./snapshot { Name }
import ./sources { Feed, agrees_with_sources, feed_of, is_feed, sources_agree }
import ./supply { Position, Supply, closed, closing_keeps_joined, not_open, supply_at, trace_from }
import ./wiring { Link, Steps, is_joined, is_within, link_joins, route_joins, start_is_joined }

pub data Answer {
  phases: List<PhaseAnswer>,
  loops: List<NewLoop>,
  customers: Counts,
  losses: Losses,
}

pub data PhaseAnswer { phase: Phase, before: Feed, after: Feed }

// Each affected customer is in just one of the other two counts.
pub data Counts { affected: Size, will_lose: Size, may_lose: Size }

// What the counts are made from. For each node, these are the phases that will or may be lost, and
// those of them that will.
pub data Losses { at_risk: List<Phases>, lost: List<Phases> }

// Each node's outlook, on each phase.
data Outlooks { a: List<Outlook>, b: List<Outlook>, c: List<Outlook> }

fn Outlooks.on(self, phase: Phase) -> [Outlook] {
  match phase {
    :a => @a
    :b => @b
    :c => @c
  }
}

fn outlooks_on(network: Network, changes: [Change], phase: Phase) -> List<Outlook> {
  claim are_outlooks(network, changes, phase, result)

  before = network.positions(phase)
  loss.outlooks(network.wiring, before, imagine(before, phase, changes), grid)
}

// Returns the phases at each node whose risk is one of `risks`.
fn Outlooks.phases_at(self, risks: [NodeRisk]) -> List<Phases> {
  require @b.size == @a.size, @c.size == @a.size
  claim result.size == @a.size and every node, phases in result {
    every phase: Phase { phases.has(phase) == risks.has(@on(phase)[node].risk) }
  }

  List.filled_by(@a.size, node => Phases {
    a: risks.has(@a[node].risk),
    b: risks.has(@b[node].risk),
    c: risks.has(@c[node].risk),
  })
}

fn losses_in(
  network: ProofOnly<Network>,
  changes: ProofOnly<[Change]>,
  outlooks: Outlooks,
) -> Losses {
  proved require every phase: Phase { are_outlooks(network, changes, phase, outlooks.on(phase)) }
  claim never panics
  claim are_losses(network, changes, result)

  Losses {
    at_risk: outlooks.phases_at([:will_lose, :may_lose]),
    lost: outlooks.phases_at([:will_lose]),
  }
}

fn count_customers(network: Network, changes: ProofOnly<[Change]>, losses: Losses) -> Counts {
  proved require are_losses(network, changes, losses)
  claim never panics
  claim are_counts(network, changes, result)
  claim are_counts_of(network, losses, result)

  Losses { at_risk, lost } = losses
  affected = network.customers.count_flagged(at_risk)
  will_lose = network.customers.count_flagged(lost)
  prove will_lose == surely_losing(network, changes) by {
    flags_count_no_more(
      network,
      lost,
      (phase, node) => is_surely_lost(network, changes, phase, node),
    )
    flags_count_no_fewer(
      network,
      lost,
      (phase, node) => is_surely_lost(network, changes, phase, node),
    )
  }

  prove affected <= not_surely_safe(network, changes) by {
    flags_count_no_more(
      network,
      at_risk,
      (phase, node) => is_not_surely_safe(network, changes, phase, node),
    )
  }

  prove every real: Realities {
    if are_possible(real, network, changes) { affected >= really_losing(network, real) }
  } by {
    flags_count_no_fewer(
      network,
      at_risk,
      (phase, node) => loses_supply(network.wiring.links, real.on(phase), grid, node),
    )
  }

  prove will_lose <= affected by { fewer_flags_count_no_more(network, lost, at_risk) }

  Counts { affected, will_lose, may_lose: affected - will_lose }
}

pub fn answer(network: Network, question: Question) -> Answer uses nothing {
  proved require question.section.node < network.wiring.node_count()
  proved require are_switches(network, question.changes), move_poles_once(question.changes)
  claim never panics
  claim are_counts(network, question.changes, result.customers)
  claim are_losses(network, question.changes, result.losses)
  claim are_counts_of(network, result.losses, result.customers)
  claim loops.are_loops(network, question.changes, result.loops)
  claim loops.are_listed_once(result.loops)
  claim loops.misses_no_loop_at_closing(network, question.changes, result.loops)
  claim loops.misses_no_lasting_loop(network, question.changes, result.loops)
  claim loops.no_temporary_loop_lasts(network, question.changes, result.loops)
  claim result.phases.map(given => given.phase) == question.section.phases.list()
  claim every given in result.phases {
    before = network.positions(given.phase)
    is_feed(network, before, question.section.node, given.before)
      and is_feed(
        network,
        imagined(before, given.phase, question.changes),
        question.section.node,
        given.after,
      )
  }

  claim every given in result.phases {
    agrees_with_sources(given.before) and agrees_with_sources(given.after)
  } by {
    before = network.positions(given.phase)
    sources_agree(network, before, question.section.node, given.before)
    sources_agree(
      network,
      imagined(before, given.phase, question.changes),
      question.section.node,
      given.after,
    )
  }

  outlooks = Outlooks {
    a: outlooks_on(network, question.changes, :a),
    b: outlooks_on(network, question.changes, :b),
    c: outlooks_on(network, question.changes, :c),
  }

  node = question.section.node
  var phases = List<PhaseAnswer>()
  for phase in question.section.phases.list() {
    positions = network.positions(phase)
    outlook = outlooks.on(phase)[node]
    phases.push(PhaseAnswer {
      phase,
      before: feed_of(network, positions, node, outlook.before),
      after: feed_of(network, imagine(positions, phase, question.changes), node, outlook.after),
    })
  }

  losses = losses_in(proof_only(network), proof_only(question.changes), outlooks)
  Answer {
    phases,
    loops: new_loops(network, question.changes),
    customers: count_customers(network, proof_only(question.changes), losses),
    losses,
  }
}
