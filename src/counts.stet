// Works out which phases each node would lose, and counts the customers who take them.
part counts_terms, proofs/counts

import ./changes { Change, imagine, imagined }
import ./customers { has_flagged_service }
import ./loss { NodeRisk, Outlook, Reality, is_outlook, is_possible, loses_supply }
import ./network { Network }
import ./phases { Phase, Phases }
import ./sections { grid }
import ./supply { Supply, supply_at }

// Each affected customer is in just one of the other two counts.
pub data Counts { affected: Size, will_lose: Size, may_lose: Size }

// What the counts are made from. For each node, these are the phases that will or may be lost, and
// those of them that will.
pub data Losses { at_risk: List<Phases>, lost: List<Phases> }

// Each node's outlook, on each phase.
pub data Outlooks { a: List<Outlook>, b: List<Outlook>, c: List<Outlook> }

pub fn Outlooks.new(network: Network, changes: [Change]) -> Outlooks {
  Outlooks {
    a: outlooks_on(network, changes, :a),
    b: outlooks_on(network, changes, :b),
    c: outlooks_on(network, changes, :c),
  }
}

pub fn Outlooks.on(self, phase: Phase) -> [Outlook] {
  match phase {
    :a => @a
    :b => @b
    :c => @c
  }
}

fn outlooks_on(network: Network, changes: [Change], phase: Phase) -> List<Outlook> {
  claim are_outlooks(network, changes, phase, result)

  before = network.positions(phase)
  loss.outlooks(network.wiring, before, imagine(before, phase, changes), grid)
}

// Returns the phases at each node whose risk is one of `risks`.
fn Outlooks.phases_at(self, risks: [NodeRisk]) -> List<Phases> {
  require @b.size == @a.size, @c.size == @a.size
  claim result.size == @a.size and every node, phases in result {
    every phase: Phase { phases.has(phase) == risks.has(@on(phase)[node].risk) }
  }

  List.filled_by(@a.size, node => Phases {
    a: risks.has(@a[node].risk),
    b: risks.has(@b[node].risk),
    c: risks.has(@c[node].risk),
  })
}

pub fn losses_in(
  network: ProofOnly<Network>,
  changes: ProofOnly<[Change]>,
  outlooks: Outlooks,
) -> Losses {
  proved require every phase: Phase { are_outlooks(network, changes, phase, outlooks.on(phase)) }
  claim never panics
  claim are_losses(network, changes, result)

  Losses {
    at_risk: outlooks.phases_at([:will_lose, :may_lose]),
    lost: outlooks.phases_at([:will_lose]),
  }
}

pub fn count_customers(network: Network, changes: ProofOnly<[Change]>, losses: Losses) -> Counts {
  proved require are_losses(network, changes, losses)
  claim never panics
  claim are_counts(network, changes, result)
  claim are_counts_of(network, losses, result)

  Losses { at_risk, lost } = losses
  affected = network.customers.count_flagged(at_risk)
  will_lose = network.customers.count_flagged(lost)
  prove will_lose == surely_losing(network, changes) by {
    flags_count_no_more(
      network,
      lost,
      (phase, node) => is_surely_lost(network, changes, phase, node),
    )
    flags_count_no_fewer(
      network,
      lost,
      (phase, node) => is_surely_lost(network, changes, phase, node),
    )
  }

  prove affected <= not_surely_safe(network, changes) by {
    flags_count_no_more(
      network,
      at_risk,
      (phase, node) => is_not_surely_safe(network, changes, phase, node),
    )
  }

  prove every real: Realities {
    if are_possible(real, network, changes) { affected >= really_losing(network, real) }
  } by {
    flags_count_no_fewer(
      network,
      at_risk,
      (phase, node) => loses_supply(network.wiring.links, real.on(phase), grid, node),
    )
  }

  prove will_lose <= affected by { fewer_flags_count_no_more(network, lost, at_risk) }

  Counts { affected, will_lose, may_lose: affected - will_lose }
}
