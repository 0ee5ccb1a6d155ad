// The terms in which counts.stet's claims say what the right counts are.
part of counts

spec fn are_outlooks(
  network: Network,
  changes: [Change],
  phase: Phase,
  outlooks: [Outlook],
) -> Bool {
  before = network.positions(phase)
  outlooks.size == network.wiring.node_count() and every node, outlook in outlooks {
    is_outlook(network.wiring.links, before, imagined(before, phase, changes), grid, node, outlook)
  }
}

// How many customers take a phase at a node where `is_affected` holds.
spec fn customers_where(network: Network, is_affected: fn(Phase, Int) -> Bool) -> Int {
  range_list(0, network.customers.count())
    .count(customer => any service in network.customers.services {
      service.customer == customer
        and service.node < network.wiring.node_count()
        and any phase: Phase {
          service.phases.has(phase) and is_affected(phase, service.node)
        }
    })
}

spec fn supply_before(network: Network, phase: Phase, node: Int) -> Supply {
  supply_at(network.wiring.links, network.positions(phase), grid, node)
}

spec fn supply_after(network: Network, changes: [Change], phase: Phase, node: Int) -> Supply {
  supply_at(network.wiring.links, imagined(network.positions(phase), phase, changes), grid, node)
}

// The real state of the switches, on each phase.
spec data Realities { a: Reality, b: Reality, c: Reality }

spec fn Realities.on(self, phase: Phase) -> Reality {
  match phase {
    :a => @a
    :b => @b
    :c => @c
  }
}

spec fn are_possible(real: Realities, network: Network, changes: [Change]) -> Bool {
  every phase: Phase {
    is_possible(
      real.on(phase),
      network.positions(phase),
      imagined(network.positions(phase), phase, changes),
    )
  }
}

spec fn really_losing(network: Network, real: Realities) -> Int {
  customers_where(
    network,
    (phase, node) => loses_supply(network.wiring.links, real.on(phase), grid, node),
  )
}

spec fn is_surely_lost(network: Network, changes: [Change], phase: Phase, node: Int) -> Bool {
  supply_before(network, phase, node) == :live
    and supply_after(network, changes, phase, node) == :disconnected
}

spec fn surely_losing(network: Network, changes: [Change]) -> Int {
  customers_where(network, (phase, node) => is_surely_lost(network, changes, phase, node))
}

// Whether a node may have supply now, and wouldn't be sure of it after the changes.
spec fn is_not_surely_safe(network: Network, changes: [Change], phase: Phase, node: Int) -> Bool {
  supply_before(network, phase, node) != :disconnected
    and supply_after(network, changes, phase, node) != :live
}

spec fn not_surely_safe(network: Network, changes: [Change]) -> Int {
  customers_where(network, (phase, node) => is_not_surely_safe(network, changes, phase, node))
}

// `lost` is exact. `at_risk` has each phase that could really be lost, and none that's surely safe.
pub spec fn are_losses(network: Network, changes: [Change], losses: Losses) -> Bool {
  losses.lost.size == network.wiring.node_count()
    and losses.at_risk.size == network.wiring.node_count()
    and every node in 0..network.wiring.node_count() {
      every phase: Phase {
        losses.lost[node].has(phase) == is_surely_lost(network, changes, phase, node)
          and if losses.at_risk[node].has(phase) {
            is_not_surely_safe(network, changes, phase, node)
          } else {
            not losses.lost[node].has(phase) and every real: Realities {
              if are_possible(real, network, changes) {
                not loses_supply(network.wiring.links, real.on(phase), grid, node)
              }
            }
          }
      }
    }
}

// How many customers take a phase that's flagged where they take it.
spec fn flagged_count(network: Network, flags: [Phases]) -> Int {
  range_list(0, network.customers.count())
    .count(customer => has_flagged_service(network.customers.services, flags, customer))
}

// Whether these are the numbers of customers who take a phase that `losses` flags.
pub spec fn are_counts_of(network: Network, losses: Losses, counts: Counts) -> Bool {
  counts.will_lose == flagged_count(network, losses.lost)
    and counts.will_lose + counts.may_lose == flagged_count(network, losses.at_risk)
}

pub spec fn are_counts(network: Network, changes: [Change], counts: Counts) -> Bool {
  counts.will_lose == surely_losing(network, changes)
    and counts.affected == counts.will_lose + counts.may_lose
    and counts.affected <= not_surely_safe(network, changes)
    and every real: Realities {
      if are_possible(real, network, changes) { counts.affected >= really_losing(network, real) }
    }
}
