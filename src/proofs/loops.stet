// Follows each phase's loops into the list that an answer has.
part of study

// Whether `key` is the closing at this turn, with the loop that it makes.
spec fn is_loop_at(
  network: Network,
  changes: [Change],
  phase: Phase,
  turn: Int,
  key: (Size, Loop),
) -> Bool {
  closings_on(network, changes, phase).get(turn) == key.0
    and is_right_loop(tie_on(network, changes, phase, turn), key.1)
}

// The entries that have `phase` are just the loops of its first `turns` closings.
spec fn has_loops(
  network: Network,
  changes: [Change],
  phase: Phase,
  turns: Int,
  phases_of: Map<(Size, Loop), Phases>,
) -> Bool {
  (every turn in 0..turns {
    if tie_on(network, changes, phase, turn) != :disconnected {
      any key, phases in phases_of {
        phases.has(phase) and is_loop_at(network, changes, phase, turn, key)
      }
    }
  })
    and every key, phases in phases_of {
      phases != Phases {}
        and if phases.has(phase) {
          any turn in 0..turns { is_loop_at(network, changes, phase, turn, key) }
        }
    }
}

// How many of a phase's closings have been tried, once the first `done` phases have.
spec fn turns_taken(network: Network, changes: [Change], phase: Phase, done: Int) -> Int {
  if Int(phase) < done { closings_on(network, changes, phase).size } else { 0 }
}

// A link that isn't moved is there at every turn, so what it joins is joined then too.
proof fn unmoved_links_join(
  network: Network,
  changes: [Change],
  change: Change,
  phase: Phase,
  loops: [NewLoop],
) {
  require are_loops(network, changes, loops), changes.has(change)
  claim warns_of(network, changes, change, phase, loops)

  links = network.wiring.links
  closings = closings_on(network, changes, phase)
  if is_closing(network, change, phase) and links.get(change.link) is some(link) {
    prove closings.has(change.link)
    if closings.find(change.link) is some(turn) {
      fewer = unmoved(network, changes, phase)
      more = positions_at_turn(imagined(network.positions(phase), phase, changes), closings, turn)
      prove every closing in closings {
        if closing < fewer.size { fewer[closing] == :open }
      }

      closing_keeps_joined(links, closed(fewer), closed(more), [link.from], link.to)
      closing_keeps_joined(links, not_open(fewer), not_open(more), [link.from], link.to)
    }
  }
}
