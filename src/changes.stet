// Imagined switch changes. They're only ever made to a request's own copy of the positions.
import ./phases { Phase, Phases }
import ./supply { Position }

pub table Action | position: Position {
  open           | :open
  close          | :closed
}

pub data Change { link: Size, phases: Phases, action: Action }

pub fn Change.moves(self, link: Int, phase: Phase) -> Bool { @link == link and @phases.has(phase) }

// Whether this closes a pole that isn't known to be closed already.
pub fn Change.closes(self, before: [Position], phase: Phase) -> Bool {
  @action == :close and @phases.has(phase) and before[@link] != :closed
}

pub spec fn move_poles_once(changes: [Change]) -> Bool {
  every i, change in changes {
    every j in 0..i {
      every phase: Phase {
        not (change.phases.has(phase) and changes[j].moves(change.link, phase))
      }
    }
  }
}

pub spec fn position_after(
  before: Position,
  link: Int,
  phase: Phase,
  changes: [Change],
) -> Position {
  claim if result == :unknown {
    before == :unknown and every change in changes { not change.moves(link, phase) }
  }

  claim result == before or any change in changes { change.moves(link, phase) }

  last = changes.last() else return before
  if last.link == link and last.phases.has(phase) {
    return if last.action == :open { :open } else { :closed }
  }

  position_after(before, link, phase, changes[..changes.size - 1])
}

pub spec fn imagined(positions: [Position], phase: Phase, changes: [Change]) -> [Position] {
  range_list(0, positions.size).map(link => position_after(positions[link], link, phase, changes))
}

// Returns one phase's positions as they would be after the changes.
pub fn imagine(positions: [Position], phase: Phase, changes: [Change]) -> List<Position> {
  require changes.all(change => change.link < positions.size)
  claim never panics
  claim result == imagined(positions, phase, changes)

  var after = copy positions
  for change in changes {
    if change.phases.has(phase) { after[change.link] = change.action.position }
  }

  after
}

test "a change moves only its own switch, on its own phases" {
  changes = [Change { link: 1, phases: Phases { b: true }, action: :close }]
  expect imagine([:unknown, :unknown, :open], :b, changes) == [:unknown, :closed, :open]
  expect imagine([:unknown, :unknown, :open], :a, changes) == [:unknown, :unknown, :open]
}
