// Follows each phase's loops into the list that an answer has.
part of study

// Whether `key` is the closing at this turn, with the loop that it makes.
spec fn is_loop_at(
  network: Network,
  changes: [Change],
  phase: Phase,
  turn: Int,
  key: (Size, Loop),
) -> Bool {
  closings_on(network, changes, phase).get(turn) == key.0
    and makes_loop(network, changes, phase, turn, key.1)
}

// The entries that have `phase` are just the loops of its first `turns` closings.
spec fn has_loops(
  network: Network,
  changes: [Change],
  phase: Phase,
  turns: Int,
  phases_of: LoopPhases,
) -> Bool {
  (every turn in 0..turns {
    if tie_on(network, changes, phase, turn) != :disconnected {
      any key, phases in phases_of {
        phases.has(phase) and is_loop_at(network, changes, phase, turn, key)
      }
    }
  })
    and every key, phases in phases_of {
      phases != Phases {}
        and if phases.has(phase) {
          any turn in 0..turns { is_loop_at(network, changes, phase, turn, key) }
        }
    }
}

// No entry is lost, and no other phase is added to one or taken from it.
spec fn adds_only(phase: Phase, before: LoopPhases, after: LoopPhases) -> Bool {
  (every key, _ in before { after.has(key) }) and every key, phases in after {
    every other: Phase {
      other == phase or phases.has(other) == (before.get(key) else Phases {}).has(other)
    }
  }
}

// The entries are just the loops of the first `done` phases.
spec fn has_loops_of_first(
  network: Network,
  changes: [Change],
  done: Int,
  phases_of: LoopPhases,
) -> Bool {
  every phase: Phase {
    turns = if Int(phase) < done { closings_on(network, changes, phase).size } else { 0 }
    has_loops(network, changes, phase, turns, phases_of)
  }
}

proof fn other_loops_stay(
  network: Network,
  changes: [Change],
  phase: Phase,
  other: Phase,
  turns: Int,
  before: LoopPhases,
  after: LoopPhases,
) {
  require other != phase,
    adds_only(phase, before, after),
    every _, phases in after { phases != Phases {} }
  require has_loops(network, changes, other, turns, before)
  claim has_loops(network, changes, other, turns, after)

  prove every key, phases in before {
    if phases.has(other) { after.get(key) is some(now) and now.has(other) }
  }
}

proof fn earlier_loops_stay(
  network: Network,
  changes: [Change],
  phase: Phase,
  before: LoopPhases,
  after: LoopPhases,
) {
  require has_loops_of_first(network, changes, Int(phase), before), adds_only(phase, before, after)
  require has_loops(network, changes, phase, closings_on(network, changes, phase).size, after)
  claim has_loops_of_first(network, changes, Int(phase) + 1, after)

  prove every other: Phase {
    turns = if Int(other) < Int(phase) { closings_on(network, changes, other).size } else { 0 }
    if other != phase { has_loops(network, changes, other, turns, after) }
  } by {
    turns = if Int(other) < Int(phase) { closings_on(network, changes, other).size } else { 0 }
    if other != phase {
      other_loops_stay(network, changes, phase, other, turns, before, after)
    }
  }
}

proof fn entries_are_loops(
  network: Network,
  changes: [Change],
  phases_of: LoopPhases,
  loops: [NewLoop],
) {
  require has_loops_of_first(network, changes, 3, phases_of)
  require loops.size == phases_of.size and every i, entry in phases_of.entry_list() {
    loops[i].phases == entry.value and names_loop(network, entry.key.0, entry.key.1, loops[i])
  }

  claim are_loops(network, changes, loops)
}

// A link that isn't moved is there at every turn, so what it joins is joined then too.
proof fn unmoved_links_join(
  network: Network,
  changes: [Change],
  change: Change,
  phase: Phase,
  loops: [NewLoop],
) {
  require are_loops(network, changes, loops), changes.has(change)
  claim warns_of(network, changes, change, phase, loops)

  links = network.wiring.links
  closings = closings_on(network, changes, phase)
  if is_closing(network, change, phase) and links.get(change.link) is some(link) {
    prove closings.has(change.link)
    if closings.find(change.link) is some(turn) {
      fewer = unmoved(network, changes, phase)
      more = positions_at_turn(imagined(network.positions(phase), phase, changes), closings, turn)
      prove every closing in closings {
        if closing < fewer.size { fewer[closing] == :open }
      }

      closing_keeps_joined(links, closed(fewer), closed(more), [link.from], link.to)
      closing_keeps_joined(links, not_open(fewer), not_open(more), [link.from], link.to)
    }
  }
}

spec fn can_name(network: Network, closing: Size, found: Loop) -> Bool {
  network.devices.get(closing) is some(:switch(_))
    and every link in found.route { link < network.devices.size }
}
