// Follows each phase's loops into the list that an answer has.
part of loops

// Whether `key` names the loop that the closing at this place makes.
spec fn is_entry_for(
  network: Network,
  changes: [Change],
  phase: Phase,
  place: Int,
  key: NewLoop,
) -> Bool {
  change = changes.get(place) else return false
  any found: Loop {
    makes_loop(network, changes, phase, place, found)
      and names_loop(network, change.link, found, key)
  }
}

// The entries that have `phase` are just the loops of its first `places` changes.
spec fn are_entries_on(
  network: Network,
  changes: [Change],
  phase: Phase,
  places: Int,
  phases_of: LoopPhases,
) -> Bool {
  (every place in 0..places {
    if makes_some_loop(network, changes, phase, place) {
      any key, phases in phases_of {
        phases.has(phase) and is_entry_for(network, changes, phase, place, key)
      }
    }
  })
    and every key, phases in phases_of {
      key.phases == Phases {}
        and phases != Phases {}
        and if phases.has(phase) {
          any place in 0..places { is_entry_for(network, changes, phase, place, key) }
        }
    }
}

// No entry is lost, and no other phase is added to one or taken from it.
spec fn adds_only(phase: Phase, before: LoopPhases, after: LoopPhases) -> Bool {
  (every key, _ in before { after.has(key) }) and every key, phases in after {
    every other: Phase {
      other == phase or phases.has(other) == (before.get(key) else Phases {}).has(other)
    }
  }
}

// The entries are just the loops of the first `done` phases.
spec fn are_entries_on_first(
  network: Network,
  changes: [Change],
  done: Int,
  phases_of: LoopPhases,
) -> Bool {
  every phase: Phase {
    places = if Int(phase) < done { changes.size } else { 0 }
    are_entries_on(network, changes, phase, places, phases_of)
  }
}

proof fn other_loops_stay(
  network: Network,
  changes: [Change],
  phase: Phase,
  other: Phase,
  places: Int,
  before: LoopPhases,
  after: LoopPhases,
) {
  require other != phase,
    adds_only(phase, before, after),
    every key, phases in after { key.phases == Phases {} and phases != Phases {} }
  require are_entries_on(network, changes, other, places, before)
  claim are_entries_on(network, changes, other, places, after)

  prove every key, phases in before {
    if phases.has(other) { after.get(key) is some(now) and now.has(other) }
  }
}

proof fn earlier_loops_stay(
  network: Network,
  changes: [Change],
  phase: Phase,
  before: LoopPhases,
  after: LoopPhases,
) {
  require are_entries_on_first(network, changes, Int(phase), before),
    adds_only(phase, before, after)
  require are_entries_on(network, changes, phase, changes.size, after)
  claim are_entries_on_first(network, changes, Int(phase) + 1, after)

  prove every other: Phase {
    places = if Int(other) < Int(phase) { changes.size } else { 0 }
    if other != phase { are_entries_on(network, changes, other, places, after) }
  } by {
    places = if Int(other) < Int(phase) { changes.size } else { 0 }
    if other != phase {
      other_loops_stay(network, changes, phase, other, places, before, after)
    }
  }
}

proof fn entries_are_loops(
  network: Network,
  changes: [Change],
  phases_of: LoopPhases,
  loops: [NewLoop],
) {
  require are_entries_on_first(network, changes, 3, phases_of)
  require loops.size == phases_of.size and every i, entry in phases_of.entry_list() {
    loops[i] == NewLoop { ..entry.key, phases: entry.value }
  }

  claim are_loops(network, changes, loops)
}

// A link that isn't moved is there at every place, so what it joins is joined then too.
proof fn unmoved_links_join(
  network: Network,
  changes: [Change],
  change: Change,
  phase: Phase,
  loops: [NewLoop],
) {
  require are_loops(network, changes, loops), changes.has(change)
  claim reports_lasting_loop(network, changes, change, phase, loops)

  links = network.wiring.links
  if links.get(change.link) is some(link) and changes.find(change) is some(place) {
    fewer = unmoved(network, changes, phase)
    more = positions_between(network.positions(phase), phase, changes, changes[place..])
    closing_keeps_joined(links, closed(fewer), closed(more), link.from, link.to)
    closing_keeps_joined(links, not_open(fewer), not_open(more), link.from, link.to)
  }
}

// What's closed at a place isn't waiting to be closed, so it doesn't count as open there.
proof fn earlier_changes_join(
  network: Network,
  changes: [Change],
  place: Int,
  phase: Phase,
  loops: [NewLoop],
) {
  require are_loops(network, changes, loops), move_poles_once(changes), 0 <= place < changes.size
  claim reports_loop_at_closing(network, changes, place, phase, loops)

  (links, before) = (network.wiring.links, network.positions(phase))
  if links.get(changes[place].link) is some(link) {
    so_far = imagined(before, phase, changes[..place])
    at_place = positions_between(before, phase, changes[..place], changes[place..])
    closing_keeps_joined(links, closed(so_far), closed(at_place), link.from, link.to)
  }
}

// Its route joins what the openings leave apart, so one of them is on it.
proof fn temporary_loop_is_broken(
  network: Network,
  changes: [Change],
  phase: Phase,
  place: Int,
  found: Loop,
  made: NewLoop,
) {
  require are_switches(network, changes), found.is_temporary
  require makes_loop(network, changes, phase, place, found),
    made.switches == switches_on(network, found.route)
  claim is_broken_at_end(network, changes, phase, made)

  (links, before) = (network.wiring.links, network.positions(phase))
  at_end = positions_between(before, phase, changes, changes[place..])
  at_place = positions_between(before, phase, changes[..place], changes[place..])
  conducts = if found.is_certain { closed(at_place) } else { not_open(at_place) }
  route_joins(links, conducts, not_open(at_end), links[changes[place].link].from, found.route)
}

proof fn temporary_loops_are_broken(
  network: Network,
  changes: [Change],
  phase: Phase,
  made: NewLoop,
) {
  require are_switches(network, changes)
  claim every place in 0..changes.size {
    if made.is_temporary is not none and reports(network, changes, phase, place, made) {
      is_broken_at_end(network, changes, phase, made)
    }
  }

  prove every place in 0..changes.size {
    every found: Loop {
      if found.is_temporary
          and makes_loop(network, changes, phase, place, found)
          and made.switches == switches_on(network, found.route) {
        is_broken_at_end(network, changes, phase, made)
      }
    }
  } by {
    temporary_loop_is_broken(network, changes, phase, place, found, made)
  }
}

proof fn loops_never_mislead(network: Network, changes: [Change], loops: [NewLoop]) {
  require are_switches(network, changes),
    move_poles_once(changes),
    are_loops(network, changes, loops)
  claim every place in 0..changes.size {
    every phase: Phase {
      reports_loop_at_closing(network, changes, place, phase, loops)
    }
  } by {
    earlier_changes_join(network, changes, place, phase, loops)
  }

  claim every change in changes {
    every phase: Phase { reports_lasting_loop(network, changes, change, phase, loops) }
  } by {
    unmoved_links_join(network, changes, change, phase, loops)
  }

  claim every made in loops {
    every phase: Phase {
      if made.is_temporary is not none and made.phases.has(phase) {
        is_broken_at_end(network, changes, phase, made)
      }
    }
  } by {
    temporary_loops_are_broken(network, changes, phase, made)
  }
}
