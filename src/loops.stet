// Finds the loop that each closing makes on each phase, names it, and merges those that are the
// same on several phases.
part loops_terms, proofs/loops

import ./changes { Change, imagine, imagined, move_poles_once, position_after }
import ./network { Network }
import ./phases { Phase, Phases }
import ./snapshot { Name }
import ./supply { Position, closed, closing_keeps_joined, not_open, supply_at, trace_from }
import ./wiring { Link, Wiring, end_of, is_joined, route_joins }

// `route` is the rest of the loop: the links that already join the closed switch's two ends. A loop
// isn't certain if it needs an unknown switch to be closed. It's temporary if a later change opens
// it again.
data Loop { is_certain: Bool, is_temporary: Bool = false, route: List<Size> }

// A loop as an answer gives it. `switches` are its others, in order around it, and it has `sources`
// if it joins two. `is_temporary` is true or none, so that a reply leaves it out of a lasting loop.
pub data NewLoop {
  closed_by: Name,
  phases: Phases,
  is_certain: Bool,
  is_temporary: Bool? = none,
  sources: List<Name> = [],
  switches: List<Name> = [],
}

fn loop_made_by(wiring: Wiring, positions: [Position], link: Link) -> Loop? {
  require positions.size == wiring.links.size
  require link.from < wiring.node_count(), link.to < wiring.node_count()
  claim never panics
  claim is_right_loop(wiring.links, positions, link, result)
  claim if result is some(made) { not made.is_temporary }

  tie = trace_from(wiring, positions, link.from)[link.to]
  if tie == :disconnected { return none }
  conducts =
    positions.map(position => position == :closed or position == :unknown and tie == :uncertain)
  route = wiring.route(conducts, link.from, link.to) else panic("the trace found these ends joined")
  Loop { is_certain: tie == :live, route }
}

fn imagine_between(
  before: [Position],
  phase: Phase,
  made: [Change],
  pending: [Change],
) -> List<Position> {
  require made.all(change => change.link < before.size)
  require pending.all(change => change.link < before.size)
  claim never panics
  claim result == positions_between(before, phase, made, pending)

  var positions = imagine(before, phase, made)
  for change in pending {
    if change.closes(before, phase) { positions[change.link] = :open }
  }

  positions
}

// Returns the loop, if any, that the closing `changes[place]` makes. The switches are closed one at
// a time, so that a loop through two of them is only found once.
fn loop_made_at(
  wiring: Wiring,
  before: [Position],
  phase: Phase,
  changes: [Change],
  place: Size,
) -> Loop? {
  require before.size == wiring.links.size, place < changes.size
  require changes.all(change => change.link < before.size)
  claim never panics
  claim is_loop_at(wiring.links, before, phase, changes, place, result)

  link = wiring.links[changes[place].link]
  at_end = imagine_between(before, phase, changes, changes[place..])
  if loop_made_by(wiring, at_end, link) is some(lasting) { return lasting }

  at_place = imagine_between(before, phase, changes[..place], changes[place..])
  if at_place == at_end { return none }  // With nothing left to open, that saves a second trace.
  Loop { ..try loop_made_by(wiring, at_place, link), is_temporary: true }
}

fn named_loop(network: Network, closing: Size, found: Loop) -> NewLoop {
  proved require can_name(network, closing, found)
  claim never panics
  claim names_loop(network, closing, found, result) and result.phases == Phases {}

  :switch(closed_by) = network.devices[closing] else panic("only switches are changed")
  var named = NewLoop { closed_by, phases: Phases {}, is_certain: found.is_certain }
  if found.is_temporary { named.is_temporary = true }
  for link in found.route {
    match network.devices[link] {
      :source(name) => named.sources.push(name)
      :switch(name) => named.switches.push(name)
      :joint => {}
    }
  }

  named
}

// The phases on which each loop is made. A key is the loop as it's named, with no phases, so routes
// that differ only in their joints share an entry.
type LoopPhases = Map<NewLoop, Phases>

// Adds `phase` to the entry of each loop that the changes make on it.
fn add_loops_on(network: Network, changes: [Change], phase: Phase, edit phases_of: LoopPhases) {
  proved require are_switches(network, changes)
  proved require are_entries_on(network, changes, phase, 0, phases_of)
  claim never panics
  claim are_entries_on(network, changes, phase, changes.size, phases_of)
  claim adds_only(phase, old phases_of, phases_of)

  before = network.positions(phase)
  for place, change in changes {
    invariant are_entries_on(network, changes, phase, place, phases_of)
    invariant adds_only(phase, old phases_of, phases_of)

    if not change.closes(before, phase) { continue }
    found = loop_made_at(network.wiring, before, phase, changes, place) else continue
    phases_of.get_or_insert(named_loop(network, change.link, found), Phases {}).add(phase)
  }
}

// Lists a loop once if it's the same on several phases.
pub fn new_loops(network: Network, changes: [Change]) -> List<NewLoop> {
  proved require are_switches(network, changes), move_poles_once(changes)
  claim never panics
  claim are_loops(network, changes, result)
  claim are_listed_once(result)
  claim misses_no_loop_at_closing(network, changes, result)
  claim misses_no_lasting_loop(network, changes, result)
  claim no_temporary_loop_lasts(network, changes, result)

  var phases_of = LoopPhases()
  for done, phase in Phase.all {
    invariant are_entries_on_first(network, changes, done, phases_of)

    spec earlier = phases_of
    add_loops_on(network, changes, phase, edit phases_of)
    proof earlier_loops_stay(network, changes, phase, earlier, phases_of)
  }

  loops = phases_of.map((made, phases) => NewLoop { ..made, phases })
  proof entries_are_loops(network, changes, phases_of, loops)
  proof loops_never_mislead(network, changes, loops)
  loops
}
