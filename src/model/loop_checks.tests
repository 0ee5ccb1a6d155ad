// Compares a reply's loops with the model's.
import ../phases { Phase }
import ../question { ChangeRequest }
import ../snapshot { Snapshot }
import ./messages { Loop, Reply, letter }
import ./worlds { Wire, added_loop_count, carries, closes, distance, is_joined, wires_on }

// The loop's names have to lie along a shortest route between the ends of `closed`, in order.
fn check_route(made: Loop, closed: Wire, usable: [Wire]) {
  listed = usable.filter(wire => {
    wire.name == ""
      or (if wire.from == "grid" { made.sources } else { made.switches }).has(wire.name)
  })

  length = distance(usable, closed.from, closed.to) else panic("the loop's ends aren't joined")
  expect distance(listed, closed.from, closed.to) == length
  for names in [made.sources, made.switches] {
    var last_place = -1
    for name in names {
      wire = listed.first_where(wire => wire.name == name) else panic("{name} can't conduct")
      place = [wire.from, wire.to].filter_map(end => distance(listed, closed.from, end)).min()
      rest = [wire.from, wire.to].filter_map(end => distance(listed, end, closed.to)).min()
      expect place is some(at) and at > last_place and rest == length - at - 1
      last_place = place else panic("{name} is nowhere near the loop")
    }
  }
}

// `loops` are those on this phase that aren't called temporary.
fn check_lasting_loops(loops: [Loop], changes: [ChangeRequest], wires: [Wire], phase: Phase) {
  expect loops.size == added_loop_count(wires.filter(wire => wire.after != :open))
  expect loops.count(made => made.is_certain)
    == added_loop_count(wires.filter(wire => wire.after == :closed))
  moved = changes.filter(change => carries(change.phases, phase)).map(change => copy change.switch)
  for made in loops {
    closed = wires.first_where(wire => wire.name == made.closed_by) else panic("no such switch")
    expect closed.before != :closed and closed.after == :closed
    expect loops.count(other => other.closed_by == made.closed_by) == 1

    // A loop is listed under the last of its switches that the request closes.
    turn = moved.find_where(name => name == made.closed_by) else panic("it wasn't moved")
    check_route(made, closed, wires.filter(wire => {
      is_closed_later = wire.before != :closed and moved[turn..].any(name => name == wire.name)
      not is_closed_later
        and (wire.after == :closed or wire.after == :unknown and not made.is_certain)
    }))
  }
}

// Steps through the changes, and looks again at each closing that makes no lasting loop.
fn check_loops_on(reply: Reply, plan: Snapshot, changes: [ChangeRequest], phase: Phase) {
  loops = reply.loops.filter(made => made.phases.contains(letter(phase)))
  lasting = loops.filter(made => made.is_temporary is none)
  wires = wires_on(plan, changes, phase)
  check_lasting_loops(lasting, changes, wires, phase)

  var temporary_count = 0
  for place, change in changes {
    closed = wires.first_where(wire => closes(change, wire, phase)) else continue
    if lasting.any(made => made.closed_by == closed.name) { continue }
    possible = wires_on(plan, changes[..place], phase).filter(wire => {
      wire.after != :open and not changes[place..].any(later => closes(later, wire, phase))
    })

    if not is_joined(possible, closed.from, closed.to) { continue }
    temporary_count += 1
    made = loops.first_where(made => made.closed_by == closed.name) else panic("a loop is missing")
    sure = possible.filter(wire => wire.after == :closed)
    expect made.is_temporary == true and made.is_certain == is_joined(sure, closed.from, closed.to)
    check_route(made, closed, if made.is_certain { sure } else { possible })

    // It's gone once all of the changes are made.
    expect wires.any(wire => wire.after == :open and made.switches.has(wire.name))
  }

  expect loops.size == lasting.size + temporary_count
}

// Each entry is in the place of its first phase, and a phase's loops are in the request's order.
fn check_listed_once(changes: [ChangeRequest], loops: [Loop]) {
  var places = List<(Int, Int)>()
  for i, made in loops {
    expect loops[..i].all(other => Loop { ..other, phases: made.phases } != made)
    phases = Phase.all.filter(phase => made.phases.contains(letter(phase)))
    expect made.phases == phases.map(letter).join("")
    first = phases.first() else panic("a loop has no phase")
    place = changes.find_where(it => it.switch == made.closed_by and carries(it.phases, first))
    places.push((Int(first), place else panic("it wasn't moved")))
  }

  expect places.is_sorted()
}

pub fn check_loops(reply: Reply, plan: Snapshot, changes: [ChangeRequest]) {
  check_listed_once(changes, reply.loops)
  for phase in Phase.all { check_loops_on(reply, plan, changes, phase) }
}
