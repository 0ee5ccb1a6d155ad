// What a display asks, and how its names are looked up in the network.
import json { Json }
import ./changes { Action, Change }
import ./network { Network, Section }
import ./phases { Phases }
import ./snapshot { Name }

// Each change can cost a trace of the whole network, so this bounds a request's work.
pub const max_changes = 64

pub data Request is Json { id: Name, section: Name, changes: List<ChangeRequest> = [] }

// Without `phases`, a change moves every pole of its switch.
pub data ChangeRequest { switch: Name, action: Action, phases: Phases? = none }

pub data Question { section: Section, changes: List<Change> }

pub data Refusal { reason: Reason, detail: Text }

pub type Reason =
  | bad_request
  | too_many_changes
  | unknown_section
  | unknown_switch
  | unknown_pole
  | repeated_pole
  | busy

// One bad change refuses the whole request, since the rest would be a different plan.
pub fn Question.new(network: Network, request: Request) -> Question {
  section = network.section(request.section)
    else fail Refusal { reason: :unknown_section, detail: request.section }
  if request.changes.size > max_changes {
    fail Refusal { reason: :too_many_changes, detail: "the limit is {max_changes}" }
  }

  var changes = List<Change>()
  for asked in request.changes {
    change = look_up(network, asked, earlier: changes) catch reason {
      fail Refusal { reason, detail: asked.switch }
    }

    changes.push(change)
  }

  Question { section, changes }
}

fn look_up(network: Network, asked: ChangeRequest, earlier: [Change]) -> Change {
  switch = network.switch(asked.switch) else fail Reason.unknown_switch
  phases = asked.phases else switch.phases
  if not switch.phases.includes(phases) { fail Reason.unknown_pole }
  if phases.list().any(phase => earlier.any(change => change.moves(switch.link, phase))) {
    fail Reason.repeated_pole
  }

  Change { link: switch.link, phases, action: asked.action }
}
