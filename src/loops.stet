// Finds the loops that closing switches would make on one phase.
import ./supply { Position, Supply, closed, not_open, supply_at, trace_from }
import ./wiring { Link, Wiring, end_of }

// `route` is the rest of the loop: the links that already join the closed switch's two ends. A loop
// isn't certain if it needs an unknown switch to be closed.
pub data Loop { is_certain: Bool, route: List<Size> }

// How the ends of the switch `closings[turn]` are joined while it and the later ones are still
// open.
pub spec fn tie_at_turn(links: [Link], after: [Position], closings: [Size], turn: Int) -> Supply {
  closing = closings.get(turn) else return :disconnected
  link = links.get(closing) else return :disconnected
  supply_at(links, positions_at_turn(after, closings, turn), link.from, link.to)
}

pub spec fn positions_at_turn(after: [Position], closings: [Size], turn: Int) -> [Position] {
  range_list(0, after.size).map(link => {
    if any later in max(turn, 0)..closings.size { closings[later] == link } {
      Position.open
    } else {
      after[link]
    }
  })
}

// Whether `found` is the loop that closing `link` makes, or is none if it makes none.
pub spec fn is_right_loop(links: [Link], positions: [Position], link: Link, found: Loop?) -> Bool {
  tie = supply_at(links, positions, link.from, link.to)
  if found is some(made) {
    conducts = if made.is_certain { closed(positions) } else { not_open(positions) }
    tie != :disconnected
      and made.is_certain == (tie == :live)
      and end_of(links, conducts, link.from, made.route) == link.to
  } else {
    tie == :disconnected
  }
}

pub spec fn is_loop_at_turn(
  links: [Link],
  after: [Position],
  closings: [Size],
  turn: Int,
  found: Loop?,
) -> Bool {
  closing = closings.get(turn) else return false
  link = links.get(closing) else return false
  is_right_loop(links, positions_at_turn(after, closings, turn), link, found)
}

fn loop_made_by(wiring: Wiring, positions: [Position], link: Link) -> Loop? {
  require positions.size == wiring.links.size
  require link.from < wiring.node_count(), link.to < wiring.node_count()
  claim never panics
  claim is_right_loop(wiring.links, positions, link, result)

  tie = trace_from(wiring, positions, link.from)[link.to]
  if tie == :disconnected { return none }
  conducts =
    positions.map(position => position == :closed or position == :unknown and tie == :uncertain)
  route = wiring.route(conducts, link.from, link.to) else panic("the trace found these ends joined")
  Loop { is_certain: tie == :live, route }
}

// Returns the loop, if any, that each of `closings` makes. `after` has the positions once all the
// changes are made. The switches are closed one at a time, so that a loop through two of them is
// only found once.
pub fn loops_made(wiring: Wiring, after: [Position], closings: [Size]) -> List<Loop?> {
  require after.size == wiring.links.size, closings.all(link => link < after.size)
  claim never panics
  claim result.size == closings.size
  claim every turn, found in result { is_loop_at_turn(wiring.links, after, closings, turn, found) }

  var loops = List<Loop?>()
  for turn, link in closings {
    var positions = copy after
    for later in turn..closings.size {
      invariant positions.size == after.size and every i in 0..after.size {
        positions[i]
          == if any k in turn..later { closings[k] == i } { Position.open } else { after[i] }
      }

      positions[closings[later]] = :open
    }

    loops.push(loop_made_by(wiring, positions, wiring.links[link]))
  }

  loops
}
