// What a display asks, and how its names are looked up in the network.
import json { Json }
import ./changes { Action, Change, move_poles_once }
import ./listing { ListRequest }
import ./network { Network }
import ./phases { Phase, Phases }
import ./refusals { Reason, Refusal }
import ./sections { Section }
import ./snapshot { Name }

// Each change can cost a trace of the whole network, so this bounds a request's work.
pub const max_changes = 64

pub data Request is Json {
  id: Name,
  section: Name,
  changes: List<ChangeRequest> = [],
  list: ListRequest? = none,
}

// Without `phases`, a change moves every pole of its switch.
pub data ChangeRequest { switch: Name, action: Action, phases: Phases? = none }

pub data Question { section: Section, changes: List<Change> }

// Whether `asked` names this pole of its switch.
spec fn names_pole(network: Network, asked: ChangeRequest, phase: Phase) -> Bool {
  switch = network.switch(asked.switch) else return false
  (asked.phases else switch.phases).has(phase)
}

// Whether the switch and poles that `asked` names are there, and `earlier` has none of those poles.
spec fn can_make(network: Network, asked: ChangeRequest, earlier: [ChangeRequest]) -> Bool {
  switch = network.switch(asked.switch) else return false
  every phase: Phase {
    if names_pole(network, asked, phase) {
      switch.phases.has(phase) and every other in earlier {
        not (other.switch == asked.switch and names_pole(network, other, phase))
      }
    }
  }
}

spec fn can_answer(network: Network, request: Request) -> Bool {
  network.section(request.section) is not none
    and request.changes.size <= 64
    and every i, asked in request.changes { can_make(network, asked, request.changes[..i]) }
}

spec fn is_change_for(network: Network, asked: ChangeRequest, change: Change) -> Bool {
  network.switch(asked.switch) is some(switch)
    and change.link == switch.link
    and change.action == asked.action
    and every phase: Phase {
      change.phases.has(phase) == names_pole(network, asked, phase)
    }
}

spec fn is_question_for(network: Network, request: Request, question: Question) -> Bool {
  network.section(request.section) == question.section
    and question.changes.size == request.changes.size
    and every i, asked in request.changes { is_change_for(network, asked, question.changes[i]) }
}

// One bad change refuses the whole request, since the rest would be a different plan.
pub fn Question.new(network: Network, request: Request) -> Question {
  claim never panics
  claim succeeds == can_answer(network, request)
  claim if succeeds { is_question_for(network, request, result) }
  claim if succeeds { move_poles_once(result.changes) }

  section = network.section(request.section)
    else fail Refusal { reason: :unknown_section, detail: request.section }
  if request.changes.size > max_changes {
    fail Refusal { reason: :too_many_changes, detail: "the limit is {max_changes}" }
  }

  var changes = List<Change>()
  for at, asked in request.changes {
    invariant changes.size == at and every i in 0..at {
      is_change_for(network, request.changes[i], changes[i])
        and can_make(network, request.changes[i], request.changes[..i])
    }

    change = look_up(network, asked, earlier: changes) catch reason {
      fail Refusal { reason, detail: asked.switch }
    }

    changes.push(change)
  }

  Question { section, changes }
}

fn look_up(network: Network, asked: ChangeRequest, earlier: [Change]) -> Change {
  claim if succeeds { is_change_for(network, asked, result) }
  claim succeeds
    == (network.switch(asked.switch) is some(switch) and every phase: Phase {
      if names_pole(network, asked, phase) {
        switch.phases.has(phase)
          and every change in earlier { not change.moves(switch.link, phase) }
      }
    })

  switch = network.switch(asked.switch) else fail Reason.unknown_switch
  phases = asked.phases else switch.phases
  if not switch.phases.includes(phases) { fail Reason.unknown_pole }
  if phases.list().any(phase => earlier.any(change => change.moves(switch.link, phase))) {
    fail Reason.repeated_pole
  }

  Change { link: switch.link, phases, action: asked.action }
}
