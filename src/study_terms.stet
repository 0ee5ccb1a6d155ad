// The terms in which study.stet's claims say what a right answer is.
part of study

spec fn are_outlooks(
  network: Network,
  changes: [Change],
  phase: Phase,
  outlooks: [Outlook],
) -> Bool {
  before = network.positions(phase)
  outlooks.size == network.wiring.node_count() and every node, outlook in outlooks {
    is_outlook(network.wiring.links, before, imagined(before, phase, changes), grid, node, outlook)
  }
}

// How many customers take a phase at a node where `is_affected` holds.
spec fn customers_where(network: Network, is_affected: fn(Phase, Int) -> Bool) -> Int {
  range_list(0, network.customers.count())
    .count(customer => any service in network.customers.services {
      service.customer == customer
        and service.node < network.wiring.node_count()
        and any phase: Phase {
          service.phases.has(phase) and is_affected(phase, service.node)
        }
    })
}

spec fn supply_before(network: Network, phase: Phase, node: Int) -> Supply {
  supply_at(network.wiring.links, network.positions(phase), grid, node)
}

spec fn supply_after(network: Network, changes: [Change], phase: Phase, node: Int) -> Supply {
  supply_at(network.wiring.links, imagined(network.positions(phase), phase, changes), grid, node)
}

// The real state of the switches, on each phase.
spec data Realities { a: Reality, b: Reality, c: Reality }

spec fn Realities.on(self, phase: Phase) -> Reality {
  match phase {
    :a => @a
    :b => @b
    :c => @c
  }
}

spec fn are_possible(real: Realities, network: Network, changes: [Change]) -> Bool {
  every phase: Phase {
    is_possible(
      real.on(phase),
      network.positions(phase),
      imagined(network.positions(phase), phase, changes),
    )
  }
}

spec fn really_losing(network: Network, real: Realities) -> Int {
  customers_where(
    network,
    (phase, node) => loses_supply(network.wiring.links, real.on(phase), grid, node),
  )
}

spec fn is_surely_lost(network: Network, changes: [Change], phase: Phase, node: Int) -> Bool {
  supply_before(network, phase, node) == :live
    and supply_after(network, changes, phase, node) == :disconnected
}

spec fn surely_losing(network: Network, changes: [Change]) -> Int {
  customers_where(network, (phase, node) => is_surely_lost(network, changes, phase, node))
}

// Whether a node may have supply now, and wouldn't be sure of it after the changes.
spec fn is_not_surely_safe(network: Network, changes: [Change], phase: Phase, node: Int) -> Bool {
  supply_before(network, phase, node) != :disconnected
    and supply_after(network, changes, phase, node) != :live
}

spec fn not_surely_safe(network: Network, changes: [Change]) -> Int {
  customers_where(network, (phase, node) => is_not_surely_safe(network, changes, phase, node))
}

// `lost` is exact. `at_risk` has each phase that could really be lost, and none that's surely safe.
spec fn are_losses(network: Network, changes: [Change], losses: Losses) -> Bool {
  losses.lost.size == network.wiring.node_count()
    and losses.at_risk.size == network.wiring.node_count()
    and every node in 0..network.wiring.node_count() {
      every phase: Phase {
        losses.lost[node].has(phase) == is_surely_lost(network, changes, phase, node)
          and if losses.at_risk[node].has(phase) {
            is_not_surely_safe(network, changes, phase, node)
          } else {
            not losses.lost[node].has(phase) and every real: Realities {
              if are_possible(real, network, changes) {
                not loses_supply(network.wiring.links, real.on(phase), grid, node)
              }
            }
          }
      }
    }
}

// Whether these are the numbers of customers who take a phase that `losses` flags.
pub spec fn are_counts_of(network: Network, losses: Losses, counts: Counts) -> Bool {
  counts.will_lose == flagged_count(network, losses.lost)
    and counts.will_lose + counts.may_lose == flagged_count(network, losses.at_risk)
}

spec fn are_counts(network: Network, changes: [Change], counts: Counts) -> Bool {
  counts.will_lose == surely_losing(network, changes)
    and counts.affected == counts.will_lose + counts.may_lose
    and counts.affected <= not_surely_safe(network, changes)
    and every real: Realities {
      if are_possible(real, network, changes) { counts.affected >= really_losing(network, real) }
    }
}

spec fn with_sources_open(network: Network, positions: [Position]) -> [Position] {
  range_list(0, positions.size).map(link => {
    if network.devices.get(link) is some(:source(_)) { Position.open } else { positions[link] }
  })
}

// The supply that `node` gets from the source at `link`, by a route that stays out of the grid.
spec fn supply_from(network: Network, positions: [Position], link: Int, node: Size) -> Supply {
  source = network.wiring.links.get(link) else return :disconnected
  if positions.get(link) != :closed { return :disconnected }
  supply_at(network.wiring.links, with_sources_open(network, positions), node, source.to)
}

// Whether `names` are just those of the sources whose supply to `node` is `supply`.
spec fn are_sources(
  network: Network,
  positions: [Position],
  node: Size,
  supply: Supply,
  names: [Name],
) -> Bool {
  (every link, device in network.devices {
    if device is :source(name) and supply_from(network, positions, link, node) == supply {
      names.has(name)
    }
  })
    and every name in names {
      any link, device in network.devices {
        device == :source(name) and supply_from(network, positions, link, node) == supply
      }
    }
}

spec fn is_feed(network: Network, positions: [Position], node: Size, feed: Feed) -> Bool {
  feed.supply == supply_at(network.wiring.links, positions, grid, node)
    and are_sources(network, positions, node, :live, feed.sources)
    and are_sources(network, positions, node, :uncertain, feed.possible_sources)
}

// A live phase has a source, an uncertain one has only possible sources, and a disconnected one has
// neither.
spec fn agrees_with_sources(feed: Feed) -> Bool {
  match feed.supply {
    :live => feed.sources.size > 0
    :uncertain => feed.sources.size == 0 and feed.possible_sources.size > 0
    :disconnected => feed.sources.size == 0 and feed.possible_sources.size == 0
  }
}

// Whether `change` closes a pole that isn't known to be closed already.
spec fn is_closing(network: Network, change: Change, phase: Phase) -> Bool {
  change.action == :close
    and change.phases.has(phase)
    and network.positions(phase).get(change.link) != :closed
}

// Whether `changes[place]` is a closing, and `found` is the loop that it makes, if any.
spec fn makes_loop(
  network: Network,
  changes: [Change],
  phase: Phase,
  place: Int,
  found: Loop?,
) -> Bool {
  changes.get(place) is some(change)
    and is_closing(network, change, phase)
    and is_loop_at(network.wiring.links, network.positions(phase), phase, changes, place, found)
}

// Whether `changes[place]` is a closing that makes a loop.
spec fn makes_some_loop(network: Network, changes: [Change], phase: Phase, place: Int) -> Bool {
  changes.get(place) is some(change)
    and is_closing(network, change, phase)
    and not makes_loop(network, changes, phase, place, none)
}

spec fn sources_on(network: Network, route: [Size]) -> [Name] {
  route.flat_map(link => if network.devices.get(link) is some(:source(name)) { [name] } else { [] })
}

spec fn switches_on(network: Network, route: [Size]) -> [Name] {
  route.flat_map(link => if network.devices.get(link) is some(:switch(name)) { [name] } else { [] })
}

// Whether `made` gives the names in a loop that was found.
spec fn names_loop(network: Network, closing: Size, found: Loop, made: NewLoop) -> Bool {
  network.devices.get(closing) == :switch(made.closed_by)
    and made.is_certain == found.is_certain
    and made.is_temporary == (if found.is_temporary { true } else { none })
    and made.sources == sources_on(network, found.route)
    and made.switches == switches_on(network, found.route)
}

// Whether `changes[place]` makes a loop, and `made` tells of it.
spec fn reports(
  network: Network,
  changes: [Change],
  phase: Phase,
  place: Int,
  made: NewLoop,
) -> Bool {
  change = changes.get(place) else return false
  made.phases.has(phase) and any found: Loop {
    makes_loop(network, changes, phase, place, found)
      and names_loop(network, change.link, found, made)
  }
}

// No loop is left out, and none is made up.
spec fn are_loops(network: Network, changes: [Change], loops: [NewLoop]) -> Bool {
  every phase: Phase {
    (every place in 0..changes.size {
      if makes_some_loop(network, changes, phase, place) {
        any made in loops { reports(network, changes, phase, place, made) }
      }
    })
      and every made in loops {
        made.phases != Phases {}
          and if made.phases.has(phase) {
            any place in 0..changes.size { reports(network, changes, phase, place, made) }
          }
      }
  }
}

// No two loops differ only in their phases.
pub spec fn are_listed_once(loops: [NewLoop]) -> Bool {
  every i, made in loops {
    every j in 0..i { NewLoop { ..loops[j], phases: made.phases } != made }
  }
}

// The positions that the changes leave as they are. Any other link counts as open.
spec fn unmoved(network: Network, changes: [Change], phase: Phase) -> [Position] {
  before = network.positions(phase)
  after = imagined(before, phase, changes)
  range_list(0, before.size)
    .map(link => if after[link] == before[link] { before[link] } else { Position.open })
}

// Closing a switch across what's already joined, and stays so, is reported as a loop that lasts.
// If closed switches join it, it's called certain. This doesn't depend on the order of the changes.
spec fn reports_lasting_loop(
  network: Network,
  changes: [Change],
  change: Change,
  phase: Phase,
  loops: [NewLoop],
) -> Bool {
  link = network.wiring.links.get(change.link) else return true
  tie = supply_at(network.wiring.links, unmoved(network, changes, phase), link.from, link.to)
  if is_closing(network, change, phase) and tie != :disconnected {
    any made in loops {
      network.devices[change.link] == :switch(made.closed_by)
        and made.phases.has(phase)
        and made.is_temporary is none
        and (made.is_certain or tie == :uncertain)
    }
  }
}

// Make the changes one at a time. Closing a switch across what closed switches join just then never
// goes unreported, whatever is opened afterwards.
spec fn reports_loop_at_closing(
  network: Network,
  changes: [Change],
  place: Int,
  phase: Phase,
  loops: [NewLoop],
) -> Bool {
  change = changes.get(place) else return true
  link = network.wiring.links.get(change.link) else return true
  so_far = imagined(network.positions(phase), phase, changes[..place])
  if is_closing(network, change, phase)
      and is_joined(network.wiring.links, closed(so_far), link.from, link.to) {
    any made in loops {
      network.devices[change.link] == :switch(made.closed_by) and made.phases.has(phase)
    }
  }
}

// Whether one of the loop's switches is open once all of the changes are made.
spec fn is_broken_at_end(network: Network, changes: [Change], phase: Phase, made: NewLoop) -> Bool {
  any link, position in imagined(network.positions(phase), phase, changes) {
    position == :open
      and network.devices.get(link) is some(:switch(name))
      and made.switches.has(name)
  }
}

spec fn are_switches(network: Network, changes: [Change]) -> Bool {
  every change in changes { network.devices.get(change.link) is some(:switch(_)) }
}
