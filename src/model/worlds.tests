// A slow model, which tries every state of the unknown switches. It works from the snapshot's
// names, and calls none of the tracing code.
import ../phases { Phase, Phases }
import ../question { ChangeRequest }
import ../snapshot { Snapshot }
import ../supply { Position }
import ./messages { Feed }

// A conductor on one phase. A joint has no name.
pub data Wire { name: Text, from: Text, to: Text, before: Position, after: Position }

// The wires that really conduct.
pub data World { before: List<Wire>, after: List<Wire> }

pub fn carries(listed: Phases?, phase: Phase) -> Bool { listed?.has(phase) else true }

pub fn is_carried(plan: Snapshot, id: Str, phase: Phase) -> Bool {
  plan.sections.any(section => section.id == id and section.phases.has(phase))
}

pub fn wires_on(plan: Snapshot, changes: [ChangeRequest], phase: Phase) -> List<Wire> {
  var wires = List<Wire>()
  for source in plan.sources.filter(source => carries(source.phases, phase)) {
    wires.push(Wire {
      name: source.id,
      from: "grid",
      to: source.section,
      before: :closed,
      after: :closed,
    })
  }

  for joint in plan.joints.filter(joint => carries(joint.phases, phase)) {
    wires.push(Wire { name: "", from: joint.from, to: joint.to, before: :closed, after: :closed })
  }

  for switch in plan.switches.filter(switch => carries(switch.phases, phase)) {
    before = [switch.poles.a, switch.poles.b, switch.poles.c][Int(phase)] else switch.position
    var after = before
    for change in changes {
      if change.switch == switch.id and carries(change.phases, phase) {
        after = if change.action == :open { :open } else { :closed }
      }
    }

    wires.push(Wire { name: switch.id, from: switch.from, to: switch.to, before, after })
  }

  wires.filter(wire => {
    (wire.from == "grid" or is_carried(plan, wire.from, phase)) and is_carried(plan, wire.to, phase)
  })
}

pub fn worlds_of(wires: [Wire]) -> List<World> {
  var worlds: List<World> = [World { before: [], after: [] }]
  for wire in wires {
    guesses: List<Position> = if wire.before == :unknown { [:open, :closed] } else { [wire.before] }
    var extended = List<World>()
    for world in worlds {
      for real in guesses {
        var next = copy world
        if real == :closed { next.before.push(wire) }
        if wire.after == :closed or wire.after == :unknown and real == :closed {
          next.after.push(wire)
        }

        extended.push(next)
      }
    }

    worlds = extended
  }

  worlds
}

pub fn is_joined(wires: [Wire], from: Str, to: Str) -> Bool {
  var seen = Set<Text>(), count = 0
  seen.add(from)
  while count != seen.size {
    count = seen.size
    for wire in wires {
      if seen.has(wire.from) { seen.add(wire.to) }
      if seen.has(wire.to) { seen.add(wire.from) }
    }
  }

  seen.has(to)
}

// Returns each route from `from` to `to` that passes no point twice, and none of `passed`.
fn routes(wires: [Wire], from: Str, to: Str, passed: [Text] = []) -> List<List<Wire>> {
  if from == to { return [[]] }
  var found = List<List<Wire>>()
  for wire in wires.filter(wire => wire.from == from or wire.to == from) {
    next = if wire.from == from { wire.to } else { wire.from }
    if passed.has(next) { continue }
    for rest in routes(wires, next, to, passed + [copy from]) { found.push([wire] + rest) }
  }

  found
}

// Whether the changes cut a route that could be feeding the section, and leave it no sure one.
fn is_route_cut(wires: [Wire], section: Str) -> Bool {
  not is_joined(wires.filter(wire => wire.after == :closed), "grid", section)
    and routes(wires.filter(wire => wire.before != :open), "grid", section)
      .any(route => route.any(wire => wire.after == :open))
}

pub fn expected_feed(plan: Snapshot, states: [List<Wire>], section: Str) -> Feed {
  fed = states.count(wires => is_joined(wires, "grid", section))
  var feed = Feed {
    supply: if fed == states.size {
      "live"
    } else if fed > 0 {
      "uncertain"
    } else {
      "disconnected"
    },
    sources: [],
    possible_sources: [],
  }

  for source in plan.sources {
    fed_by_it = states.count(wires => {
      is_joined(
        wires.filter(wire => wire.from != "grid" or wire.name == source.id),
        "grid",
        section,
      )
    })

    if fed_by_it == states.size {
      feed.sources.push(source.id)
    } else if fed_by_it > 0 {
      feed.possible_sources.push(source.id)
    }
  }

  feed
}

// How many wires would have to be cut to leave no loop.
fn loop_count(wires: [Wire]) -> Int {
  var count = 0
  for i, wire in wires { count += Int(is_joined(wires[..i], wire.from, wire.to)) }
  count
}

pub fn added_loop_count(wires: [Wire]) -> Int {
  loop_count(wires) - loop_count(wires.filter(wire => wire.before == wire.after))
}

// The fewest wires that lead from one point to the other.
pub fn distance(wires: [Wire], from: Str, to: Str) -> Int? {
  var seen = Set<Text>()
  seen.add(from)
  for steps in 0..=wires.size {
    if seen.has(to) { return steps }
    for wire in wires.filter(wire => seen.has(wire.from) or seen.has(wire.to)) {
      seen.add(wire.from)
      seen.add(wire.to)
    }
  }

  none
}

// Whether `change` closes this wire, which isn't known to be closed already.
pub fn closes(change: ChangeRequest, wire: Wire, phase: Phase) -> Bool {
  change.switch == wire.name
    and change.action == :close
    and carries(change.phases, phase)
    and wire.before != :closed
}

// A phase that a customer takes at a section.
pub data Tap { customer: Text, section: Text, phase: Phase }

pub fn customer_count(taps: Set<Tap>) -> Int { Set.of(taps.map(tap => copy tap.customer)).size }

pub data Losses {
  will_lose: Set<Tap> = Set(),      // lost in every world
  could_lose: Set<Tap> = Set(),     // lost in some world
  has_route_cut: Set<Tap> = Set(),  // those, and any that a second route would always save
}

pub fn expected_losses(plan: Snapshot, changes: [ChangeRequest]) -> Losses {
  var losses = Losses {}
  for phase in Phase.all {
    wires = wires_on(plan, changes, phase)
    worlds = worlds_of(wires)
    for customer in plan.customers.filter(customer => customer.phases.has(phase)) {
      lost_in = worlds.count(world => {
        is_joined(world.before, "grid", customer.section)
          and not is_joined(world.after, "grid", customer.section)
      })

      tap = Tap { customer: customer.id, section: customer.section, phase }
      if lost_in == worlds.size { losses.will_lose.add(tap) }
      if lost_in > 0 { losses.could_lose.add(tap) }
      if is_route_cut(wires, customer.section) { losses.has_route_cut.add(tap) }
    }
  }

  losses
}
