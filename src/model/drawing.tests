// Draws small random networks, and requests about them.
import random
import ../changes { Action }
import ../phases { Phase, Phases, all_phases }
import ../question { ChangeRequest, Request }
import ../snapshot { Customer, Joint, Name, Poles, Section, Snapshot, Source, Switch }
import ../supply { Position }
import ./messages { Selection, letter }
import ./worlds { is_carried }

const section_count = 6

// One or more of these phases.
fn some_phases(edit rng: random.Rng, among: Phases) -> Phases {
  loop {
    bits = rng.below(8)
    phases = Phases {
      a: among.a and (bits & 1) != 0,
      b: among.b and (bits & 2) != 0,
      c: among.c and (bits & 4) != 0,
    }

    if phases != Phases {} { return phases }
  }
}

fn maybe_phases(edit rng: random.Rng, among: Phases) -> Phases? {
  if rng.below(4) == 0 { some_phases(edit rng, among) } else { none }
}

fn some_position(edit rng: random.Rng) -> Position {
  [Position.open, :closed, :closed, :unknown][rng.below(4)]
}

fn maybe_position(edit rng: random.Rng, has_pole: Bool) -> Position? {
  if has_pole and rng.below(4) == 0 { some_position(edit rng) } else { none }
}

fn phases_between(plan: Snapshot, from: Str, to: Str) -> Phases {
  [a, b, c] = Phase.all.map(phase => is_carried(plan, from, phase) and is_carried(plan, to, phase))
    else panic("there are three phases")
  Phases { a, b, c }
}

fn add_some_link(edit rng: random.Rng, edit plan: Snapshot, id: Name, from: Name, to: Name) {
  shared = phases_between(plan, from, to)
  if shared == Phases {} { return }
  phases = maybe_phases(edit rng, shared)
  has = phases else shared
  if rng.below(6) == 0 {
    if rng.below(2) == 0 { return plan.joints.push(Joint { from, to, phases }) }
    for phase in has.list() {
      plan.joints.push(Joint { from, to, phases: Phases.read(letter(phase)) })
    }

    return
  }

  poles = Poles {
    a: maybe_position(edit rng, has.a),
    b: maybe_position(edit rng, has.b),
    c: maybe_position(edit rng, has.c),
  }

  plan.switches.push(Switch { id, from, to, position: some_position(edit rng), phases, poles })
}

// The first links make a tree, so that most sections can be fed, and any more make rings.
pub fn some_plan(edit rng: random.Rng) -> Snapshot {
  var plan = Snapshot { name: "model", sections: [], sources: [], switches: [], customers: [] }
  for i in 0..section_count {
    phases = maybe_phases(edit rng, all_phases) else all_phases
    plan.sections.push(Section { id: "n{i}", phases })
  }

  for i in 0..1 + rng.below(3) {
    section = plan.sections[rng.below(section_count)]
    phases = maybe_phases(edit rng, section.phases)
    plan.sources.push(Source { id: "g{i}", section: section.id, phases })
  }

  for i in 1..section_count + rng.below(4) {
    from = if i < section_count { i } else { 1 + rng.below(section_count - 1) }
    ends: [Name; 2] = ["n{from}", "n{rng.below(from)}"]
    first = rng.below(2)
    add_some_link(edit rng, edit plan, "s{i}", ends[first], ends[1 - first])
  }

  for _ in 0..10 {
    section = plan.sections[rng.below(section_count)]
    phases = some_phases(edit rng, section.phases)
    plan.customers.push(Customer { id: "c{rng.below(8)}", section: section.id, phases })
  }

  rng.shuffle(edit plan.sections)
  plan
}

// A switch's poles may be moved by one change, or by as many as three.
pub fn some_request(edit rng: random.Rng, plan: Snapshot) -> Request {
  var changes = List<ChangeRequest>()
  for switch in plan.switches {
    if rng.below(3) != 0 { continue }
    if rng.below(2) == 0 {
      changes.push(ChangeRequest { switch: switch.id, action: Action.all[rng.below(2)] })
      continue
    }

    var left = switch.phases else phases_between(plan, switch.from, switch.to)
    while left != Phases {} {
      phases = some_phases(edit rng, left)
      changes.push(ChangeRequest { switch: switch.id, action: Action.all[rng.below(2)], phases })
      if rng.below(3) == 0 { break }
      left = Phases {
        a: left.a and not phases.a,
        b: left.b and not phases.b,
        c: left.c and not phases.c,
      }
    }
  }

  rng.shuffle(edit changes)
  Request { id: "1", section: "n{rng.below(section_count)}", changes }
}

pub fn with_some_marks(edit rng: random.Rng, take plan: Snapshot) -> Snapshot {
  share = 1 + rng.below(4)
  for edit row in plan.customers {
    if rng.below(6) < share {
      row.is_critical = true
    } else if rng.below(2) == 0 {
      row.is_critical = false
    }
  }

  plan
}

pub fn some_limit(edit rng: random.Rng) -> Int { 1 + rng.below(4) }

// Its `after` may be a customer's id or a made-up name.
pub fn some_selection(edit rng: random.Rng) -> Selection {
  only = ["will_lose", "may_lose"][rng.below(2)]
  after = "c{rng.below(8)}{["", "x"][rng.below(2)]}"
  Selection { limit: some_limit(edit rng), only, after }
}
