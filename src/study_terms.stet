// The terms in which study.stet's claims say what a right answer is.
part of study

spec fn are_outlooks(
  network: Network,
  changes: [Change],
  phase: Phase,
  outlooks: [Outlook],
) -> Bool {
  before = network.positions(phase)
  outlooks.size == network.wiring.node_count() and every node, outlook in outlooks {
    is_outlook(network.wiring.links, before, imagined(before, phase, changes), grid, node, outlook)
  }
}

// How many customers take a phase at a node where `is_affected` holds.
spec fn customers_where(network: Network, is_affected: fn(Phase, Int) -> Bool) -> Int {
  range_list(0, network.customers.count())
    .count(customer => any service in network.customers.services {
      service.customer == customer
        and service.node < network.wiring.node_count()
        and any phase: Phase {
          service.phases.has(phase) and is_affected(phase, service.node)
        }
    })
}

spec fn supply_before(network: Network, phase: Phase, node: Int) -> Supply {
  supply_at(network.wiring.links, network.positions(phase), grid, node)
}

spec fn supply_after(network: Network, changes: [Change], phase: Phase, node: Int) -> Supply {
  supply_at(network.wiring.links, imagined(network.positions(phase), phase, changes), grid, node)
}

// The real state of the switches, on each phase.
spec data Realities { a: Reality, b: Reality, c: Reality }

spec fn Realities.on(self, phase: Phase) -> Reality {
  match phase {
    :a => @a
    :b => @b
    :c => @c
  }
}

spec fn are_possible(real: Realities, network: Network, changes: [Change]) -> Bool {
  every phase: Phase {
    is_possible(
      real.on(phase),
      network.positions(phase),
      imagined(network.positions(phase), phase, changes),
    )
  }
}

spec fn really_losing(network: Network, real: Realities) -> Int {
  customers_where(
    network,
    (phase, node) => loses_supply(network.wiring.links, real.on(phase), grid, node),
  )
}

spec fn is_surely_lost(network: Network, changes: [Change], phase: Phase, node: Int) -> Bool {
  supply_before(network, phase, node) == :live
    and supply_after(network, changes, phase, node) == :disconnected
}

spec fn surely_losing(network: Network, changes: [Change]) -> Int {
  customers_where(network, (phase, node) => is_surely_lost(network, changes, phase, node))
}

// Whether a node may have supply now, and wouldn't be sure of it after the changes.
spec fn is_not_surely_safe(network: Network, changes: [Change], phase: Phase, node: Int) -> Bool {
  supply_before(network, phase, node) != :disconnected
    and supply_after(network, changes, phase, node) != :live
}

spec fn not_surely_safe(network: Network, changes: [Change]) -> Int {
  customers_where(network, (phase, node) => is_not_surely_safe(network, changes, phase, node))
}

// `lost` is exact. `at_risk` has each phase that could really be lost, and none that's surely safe.
spec fn are_losses(network: Network, changes: [Change], losses: Losses) -> Bool {
  losses.lost.size == network.wiring.node_count()
    and losses.at_risk.size == network.wiring.node_count()
    and every node in 0..network.wiring.node_count() {
      every phase: Phase {
        losses.lost[node].has(phase) == is_surely_lost(network, changes, phase, node)
          and if losses.at_risk[node].has(phase) {
            is_not_surely_safe(network, changes, phase, node)
          } else {
            not losses.lost[node].has(phase) and every real: Realities {
              if are_possible(real, network, changes) {
                not loses_supply(network.wiring.links, real.on(phase), grid, node)
              }
            }
          }
      }
    }
}

// Whether these are the numbers of customers who take a phase that `losses` flags.
pub spec fn are_counts_of(network: Network, losses: Losses, counts: Counts) -> Bool {
  counts.will_lose == flagged_count(network, losses.lost)
    and counts.will_lose + counts.may_lose == flagged_count(network, losses.at_risk)
}

spec fn are_counts(network: Network, changes: [Change], counts: Counts) -> Bool {
  counts.will_lose == surely_losing(network, changes)
    and counts.affected == counts.will_lose + counts.may_lose
    and counts.affected <= not_surely_safe(network, changes)
    and every real: Realities {
      if are_possible(real, network, changes) { counts.affected >= really_losing(network, real) }
    }
}

spec fn with_sources_open(network: Network, positions: [Position]) -> [Position] {
  range_list(0, positions.size).map(link => {
    if network.devices.get(link) is some(:source(_)) { Position.open } else { positions[link] }
  })
}

// The supply that `node` gets from the source at `link`, by a route that stays out of the grid.
spec fn supply_from(network: Network, positions: [Position], link: Int, node: Size) -> Supply {
  source = network.wiring.links.get(link) else return :disconnected
  if positions.get(link) != :closed { return :disconnected }
  supply_at(network.wiring.links, with_sources_open(network, positions), node, source.to)
}

// Whether `names` are just those of the sources whose supply to `node` is `supply`.
spec fn are_sources(
  network: Network,
  positions: [Position],
  node: Size,
  supply: Supply,
  names: [Name],
) -> Bool {
  (every link, device in network.devices {
    if device is :source(name) and supply_from(network, positions, link, node) == supply {
      names.has(name)
    }
  })
    and every name in names {
      any link, device in network.devices {
        device == :source(name) and supply_from(network, positions, link, node) == supply
      }
    }
}

spec fn is_feed(network: Network, positions: [Position], node: Size, feed: Feed) -> Bool {
  feed.supply == supply_at(network.wiring.links, positions, grid, node)
    and are_sources(network, positions, node, :live, feed.sources)
    and are_sources(network, positions, node, :uncertain, feed.possible_sources)
}

// A live phase has a source, an uncertain one has only possible sources, and a disconnected one has
// neither.
spec fn agrees_with_sources(feed: Feed) -> Bool {
  match feed.supply {
    :live => feed.sources.size > 0
    :uncertain => feed.sources.size == 0 and feed.possible_sources.size > 0
    :disconnected => feed.sources.size == 0 and feed.possible_sources.size == 0
  }
}
