// The terms in which loops.stet's claims say which loops an answer has to list.
part of loops

pub spec fn are_switches(network: Network, changes: [Change]) -> Bool {
  every change in changes { network.devices.get(change.link) is some(:switch(_)) }
}

// How the links stand after `made`, while those that `pending` would close are still open.
spec fn positions_between(
  before: [Position],
  phase: Phase,
  made: [Change],
  pending: [Change],
) -> [Position] {
  range_list(0, before.size).map(link => {
    if before[link] != :closed
        and any change in pending { change.action == :close and change.moves(link, phase) } {
      Position.open
    } else {
      position_after(before[link], link, phase, made)
    }
  })
}

// Whether `found` is the loop that closing `link` makes, or is none if it makes none.
spec fn is_right_loop(links: [Link], positions: [Position], link: Link, found: Loop?) -> Bool {
  tie = supply_at(links, positions, link.from, link.to)
  if found is some(made) {
    conducts = if made.is_certain { closed(positions) } else { not_open(positions) }
    tie != :disconnected
      and made.is_certain == (tie == :live)
      and end_of(links, conducts, link.from, made.route) == link.to
  } else {
    tie == :disconnected
  }
}

// Whether `found` is the loop, if any, that the closing `changes[place]` makes. That's the one that
// it makes with all of the openings made, or else a temporary one with just the earlier ones made.
spec fn is_loop_at(
  links: [Link],
  before: [Position],
  phase: Phase,
  changes: [Change],
  place: Int,
  found: Loop?,
) -> Bool {
  change = changes.get(place) else return false
  link = links.get(change.link) else return false
  at_end = positions_between(before, phase, changes, changes[place..])
  at_place = positions_between(before, phase, changes[..place], changes[place..])
  lasts = supply_at(links, at_end, link.from, link.to) != :disconnected
  is_right_loop(links, if lasts { at_end } else { at_place }, link, found)
    and if found is some(made) { made.is_temporary == not lasts }
}

// Whether `change` closes a pole that isn't known to be closed already.
spec fn is_closing(network: Network, change: Change, phase: Phase) -> Bool {
  change.action == :close
    and change.phases.has(phase)
    and network.positions(phase).get(change.link) != :closed
}

// Whether `changes[place]` is a closing, and `found` is the loop that it makes, if any.
spec fn makes_loop(
  network: Network,
  changes: [Change],
  phase: Phase,
  place: Int,
  found: Loop?,
) -> Bool {
  changes.get(place) is some(change)
    and is_closing(network, change, phase)
    and is_loop_at(network.wiring.links, network.positions(phase), phase, changes, place, found)
}

// Whether `changes[place]` is a closing that makes a loop.
spec fn makes_some_loop(network: Network, changes: [Change], phase: Phase, place: Int) -> Bool {
  changes.get(place) is some(change)
    and is_closing(network, change, phase)
    and not makes_loop(network, changes, phase, place, none)
}

spec fn sources_on(network: Network, route: [Size]) -> [Name] {
  route.flat_map(link => if network.devices.get(link) is some(:source(name)) { [name] } else { [] })
}

spec fn switches_on(network: Network, route: [Size]) -> [Name] {
  route.flat_map(link => if network.devices.get(link) is some(:switch(name)) { [name] } else { [] })
}

spec fn can_name(network: Network, closing: Size, found: Loop) -> Bool {
  network.devices.get(closing) is some(:switch(_))
    and every link in found.route { link < network.devices.size }
}

// Whether `made` gives the names in a loop that was found.
spec fn names_loop(network: Network, closing: Size, found: Loop, made: NewLoop) -> Bool {
  network.devices.get(closing) == :switch(made.closed_by)
    and made.is_certain == found.is_certain
    and made.is_temporary == (if found.is_temporary { true } else { none })
    and made.sources == sources_on(network, found.route)
    and made.switches == switches_on(network, found.route)
}

// Whether `changes[place]` makes a loop, and `made` tells of it.
spec fn reports(
  network: Network,
  changes: [Change],
  phase: Phase,
  place: Int,
  made: NewLoop,
) -> Bool {
  change = changes.get(place) else return false
  made.phases.has(phase) and any found: Loop {
    makes_loop(network, changes, phase, place, found)
      and names_loop(network, change.link, found, made)
  }
}

// No loop is left out, and none is made up.
pub spec fn are_loops(network: Network, changes: [Change], loops: [NewLoop]) -> Bool {
  every phase: Phase {
    (every place in 0..changes.size {
      if makes_some_loop(network, changes, phase, place) {
        any made in loops { reports(network, changes, phase, place, made) }
      }
    })
      and every made in loops {
        made.phases != Phases {}
          and if made.phases.has(phase) {
            any place in 0..changes.size { reports(network, changes, phase, place, made) }
          }
      }
  }
}

// No two loops differ only in their phases.
pub spec fn are_listed_once(loops: [NewLoop]) -> Bool {
  every i, made in loops {
    every j in 0..i { NewLoop { ..loops[j], phases: made.phases } != made }
  }
}

// The positions that the changes leave as they are. Any other link counts as open.
spec fn unmoved(network: Network, changes: [Change], phase: Phase) -> [Position] {
  before = network.positions(phase)
  after = imagined(before, phase, changes)
  range_list(0, before.size)
    .map(link => if after[link] == before[link] { before[link] } else { Position.open })
}

// Closing a switch across what's already joined, and stays so, is reported as a loop that lasts.
// If closed switches join it, it's called certain. This doesn't depend on the order of the changes.
spec fn reports_lasting_loop(
  network: Network,
  changes: [Change],
  change: Change,
  phase: Phase,
  loops: [NewLoop],
) -> Bool {
  link = network.wiring.links.get(change.link) else return true
  tie = supply_at(network.wiring.links, unmoved(network, changes, phase), link.from, link.to)
  if is_closing(network, change, phase) and tie != :disconnected {
    any made in loops {
      network.devices[change.link] == :switch(made.closed_by)
        and made.phases.has(phase)
        and made.is_temporary is none
        and (made.is_certain or tie == :uncertain)
    }
  }
}

pub spec fn misses_no_lasting_loop(network: Network, changes: [Change], loops: [NewLoop]) -> Bool {
  every change in changes {
    every phase: Phase { reports_lasting_loop(network, changes, change, phase, loops) }
  }
}

// Make the changes one at a time. Closing a switch across what closed switches join just then never
// goes unreported, whatever is opened afterwards.
spec fn reports_loop_at_closing(
  network: Network,
  changes: [Change],
  place: Int,
  phase: Phase,
  loops: [NewLoop],
) -> Bool {
  change = changes.get(place) else return true
  link = network.wiring.links.get(change.link) else return true
  so_far = imagined(network.positions(phase), phase, changes[..place])
  if is_closing(network, change, phase)
      and is_joined(network.wiring.links, closed(so_far), link.from, link.to) {
    any made in loops {
      network.devices[change.link] == :switch(made.closed_by) and made.phases.has(phase)
    }
  }
}

pub spec fn misses_no_loop_at_closing(
  network: Network,
  changes: [Change],
  loops: [NewLoop],
) -> Bool {
  every place in 0..changes.size {
    every phase: Phase {
      reports_loop_at_closing(network, changes, place, phase, loops)
    }
  }
}

// Whether one of the loop's switches is open once all of the changes are made.
spec fn is_broken_at_end(network: Network, changes: [Change], phase: Phase, made: NewLoop) -> Bool {
  any link, position in imagined(network.positions(phase), phase, changes) {
    position == :open
      and network.devices.get(link) is some(:switch(name))
      and made.switches.has(name)
  }
}

pub spec fn no_temporary_loop_lasts(network: Network, changes: [Change], loops: [NewLoop]) -> Bool {
  every made in loops {
    every phase: Phase {
      if made.is_temporary is not none and made.phases.has(phase) {
        is_broken_at_end(network, changes, phase, made)
      }
    }
  }
}
