// Writes and reads the JSON in the model's own way, so that a field that the program misnames is
// noticed.
import json { Json }
import ../network { Network }
import ../phases { Phase, Phases, all_phases }
import ../protocol
import ../question { Request }
import ../snapshot { Snapshot, Switch }

// A reply, as README.md describes it.
pub data Reply is Json {
  reply_to: Text,
  snapshot: Text,
  section: Text,
  phases: List<PhaseReply>,
  loops: List<Loop>,
  customers: Counts,
  list: Page? = none,
}

pub data PhaseReply { phase: Text, before: Feed, after: Feed }
pub data Feed { supply: Text, sources: List<Text>, possible_sources: List<Text> }
pub data Counts { affected: Int, will_lose: Int, may_lose: Int }

pub data Page { customers: List<Entry>, remaining: Int }
pub data Entry { id: Text, is_critical: Bool? = none, risk: Text, sections: List<Site> }
pub data Site { section: Text, will_lose: Text? = none, may_lose: Text? = none }

pub data Loop {
  closed_by: Text,
  phases: Text,
  is_certain: Bool,
  is_temporary: Bool? = none,
  sources: List<Text>,
  switches: List<Text>,
}

pub fn letter(phase: Phase) -> Text { phase.name.upper_ascii() }

fn letters(phases: Phases) -> Text {
  Phase.all.filter(phase => phases.has(phase)).map(letter).join("")
}

// Writes an object whose members are text, leaving out those that are none. `more` is added as is.
fn object(members: [(Str, Text?)], more: Str = "") -> Text {
  written = members.filter_map(((name, value)) => value.map(text => "\"{name}\":\"{text}\""))
  "\{{written.join(",")}{more}}"
}

fn list(name: Str, items: [Text]) -> Text { ",\"{name}\":[{items.join(",")}]" }

fn switch_json(switch: Switch) -> Text {
  poles = [("A", switch.poles.a), ("B", switch.poles.b), ("C", switch.poles.c)]
  object(
    [
      ("id", switch.id),
      ("from", switch.from),
      ("to", switch.to),
      ("position", switch.position.name),
      ("phases", switch.phases.map(letters)),
    ],
    `,"poles":` + object(poles.map(((pole, position)) => (pole, position.map(it => copy it.name)))),
  )
}

fn snapshot_json(plan: Snapshot) -> Text {
  sections = plan.sections.map(section => object([
    ("id", section.id),
    ("phases", if section.phases == all_phases { none } else { letters(section.phases) }),
  ]))
  sources = plan.sources.map(source => {
    object([("id", source.id), ("section", source.section), ("phases", source.phases.map(letters))])
  })

  joints = plan.joints.map(joint => {
    object([("from", joint.from), ("to", joint.to), ("phases", joint.phases.map(letters))])
  })

  customers = plan.customers.map(row => {
    mark = row.is_critical.map(is_critical => ",\"is_critical\":{is_critical}") else ""
    object([("id", row.id), ("section", row.section), ("phases", letters(row.phases))], mark)
  })

  object(
    [("name", plan.name)],
    list("sections", sections)
      + list("sources", sources)
      + list("switches", plan.switches.map(switch_json))
      + list("joints", joints)
      + list("customers", customers),
  )
}

// A request's `list`.
pub data Selection { limit: Int, only: Text? = none, after: Text? = none }

fn selection_json(asked: Selection) -> Text {
  json.object().put("limit", asked.limit).put("only", asked.only).put("after", asked.after).finish()
}

fn request_json(request: Request, selection: Selection?) -> Text {
  changes = request.changes.map(change => object([
    ("switch", change.switch),
    ("action", change.action.name),
    ("phases", change.phases.map(letters)),
  ]))
  more = selection.map(asked => `,"list":` + selection_json(asked)) else ""
  object([("id", request.id), ("section", request.section)], list("changes", changes) + more)
}

pub fn load(plan: Snapshot) -> Network {
  Network.new(json.decode_strict<Snapshot>(snapshot_json(plan)))
}

pub fn ask(network: Network, request: Request, selection: Selection? = none) -> Reply {
  datagram = request_json(request, selection)
  id = protocol.request_id(datagram) else panic("the request got no reply")
  json.decode_strict<Reply>(protocol.respond(network, id, datagram))
}
