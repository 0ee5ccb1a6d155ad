// Finds the loops that closing switches would make on one phase.
import ./changes { Change, imagine, position_after }
import ./phases { Phase }
import ./supply { Position, closed, not_open, supply_at, trace_from }
import ./wiring { Link, Wiring, end_of }

// `route` is the rest of the loop: the links that already join the closed switch's two ends. A loop
// isn't certain if it needs an unknown switch to be closed. It's temporary if a later change opens
// it again.
pub data Loop { is_certain: Bool, is_temporary: Bool = false, route: List<Size> }

// How the links stand after `made`, while those that `pending` would close are still open.
pub spec fn positions_between(
  before: [Position],
  phase: Phase,
  made: [Change],
  pending: [Change],
) -> [Position] {
  range_list(0, before.size).map(link => {
    if before[link] != :closed
        and any change in pending { change.action == :close and change.moves(link, phase) } {
      Position.open
    } else {
      position_after(before[link], link, phase, made)
    }
  })
}

// Whether `found` is the loop that closing `link` makes, or is none if it makes none.
pub spec fn is_right_loop(links: [Link], positions: [Position], link: Link, found: Loop?) -> Bool {
  tie = supply_at(links, positions, link.from, link.to)
  if found is some(made) {
    conducts = if made.is_certain { closed(positions) } else { not_open(positions) }
    tie != :disconnected
      and made.is_certain == (tie == :live)
      and end_of(links, conducts, link.from, made.route) == link.to
  } else {
    tie == :disconnected
  }
}

// Whether `found` is the loop, if any, that the closing `changes[place]` makes. That's the one that
// it makes with all of the openings made, or else a temporary one with just the earlier ones made.
pub spec fn is_loop_at(
  links: [Link],
  before: [Position],
  phase: Phase,
  changes: [Change],
  place: Int,
  found: Loop?,
) -> Bool {
  change = changes.get(place) else return false
  link = links.get(change.link) else return false
  at_end = positions_between(before, phase, changes, changes[place..])
  at_place = positions_between(before, phase, changes[..place], changes[place..])
  lasts = supply_at(links, at_end, link.from, link.to) != :disconnected
  is_right_loop(links, if lasts { at_end } else { at_place }, link, found)
    and if found is some(made) { made.is_temporary == not lasts }
}

fn loop_made_by(wiring: Wiring, positions: [Position], link: Link) -> Loop? {
  require positions.size == wiring.links.size
  require link.from < wiring.node_count(), link.to < wiring.node_count()
  claim never panics
  claim is_right_loop(wiring.links, positions, link, result)
  claim if result is some(made) { not made.is_temporary }

  tie = trace_from(wiring, positions, link.from)[link.to]
  if tie == :disconnected { return none }
  conducts =
    positions.map(position => position == :closed or position == :unknown and tie == :uncertain)
  route = wiring.route(conducts, link.from, link.to) else panic("the trace found these ends joined")
  Loop { is_certain: tie == :live, route }
}

fn imagine_between(
  before: [Position],
  phase: Phase,
  made: [Change],
  pending: [Change],
) -> List<Position> {
  require made.all(change => change.link < before.size)
  require pending.all(change => change.link < before.size)
  claim never panics
  claim result == positions_between(before, phase, made, pending)

  var positions = imagine(before, phase, made)
  for change in pending {
    if change.closes(before, phase) { positions[change.link] = :open }
  }

  positions
}

// Returns the loop, if any, that the closing `changes[place]` makes. The switches are closed one at
// a time, so that a loop through two of them is only found once.
pub fn loop_made_at(
  wiring: Wiring,
  before: [Position],
  phase: Phase,
  changes: [Change],
  place: Size,
) -> Loop? {
  require before.size == wiring.links.size, place < changes.size
  require changes.all(change => change.link < before.size)
  claim never panics
  claim is_loop_at(wiring.links, before, phase, changes, place, result)

  link = wiring.links[changes[place].link]
  at_end = imagine_between(before, phase, changes, changes[place..])
  if loop_made_by(wiring, at_end, link) is some(lasting) { return lasting }

  at_place = imagine_between(before, phase, changes[..place], changes[place..])
  if at_place == at_end { return none }  // With nothing left to open, that saves a second trace.
  Loop { ..try loop_made_by(wiring, at_place, link), is_temporary: true }
}
