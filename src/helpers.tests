// What the tests share: networks to ask about, requests, and ways to ask and to read a reply.
import json
import ./listing { ListRequest }
import ./network { Network }
import ./phases { Phases, all_phases }
import ./protocol
import ./question { ChangeRequest, Question, Request }
import ./snapshot { Customer, Name, Section, Snapshot, Source, Switch }
import ./study { Answer }
import ./supply { Position }

pub const town_json: Str = embed "../demo/town.json"

pub fn network_from(text: Str) -> Network { Network.new(json.decode_strict<Snapshot>(text)) }

// Loads three sections, which carry ABC, AB and C, with these other lists.
pub fn small_network(
  sources: Str = `{"id":"g","section":"abc"}`,
  switches: Str = `{"id":"s","from":"abc","to":"ab","position":"open"}`,
  joints: Str = "",
  customers: Str = `{"id":"ann","section":"c","phases":"C"}`,
) -> Network {
  sections = `{"id":"abc"},{"id":"ab","phases":"AB"},{"id":"c","phases":"C"}`
  lists = `"sections":[`
    + sections
    + `],"sources":[`
    + sources
    + `],"switches":[`
    + switches
    + `],"joints":[`
    + joints
    + `],"customers":[`
    + customers
    + "]"
  network_from(`{"name":"test",` + lists + "}")
}

// Replaces some of the town's text. Each edit has to match, or a test would pass on the plain town.
pub fn edited_town_json(edits: [(Str, Str)]) -> Text {
  var text = copy town_json
  for (old_text, new_text) in edits {
    expect text.contains(old_text)
    text = text.replace(old_text, new_text)
  }

  text
}

pub fn town(edits: [(Str, Str)] = []) -> Network { network_from(edited_town_json(edits)) }

pub fn customer_row(id: Str, section: Str, letters: Str) -> Text {
  json.object().put("id", id).put("section", section).put("phases", letters).finish()
}

// Returns a customer's row with `value` as its `is_critical`.
pub fn marked(row: Str, value: Str = "true") -> Text {
  row.replace("}", `,"is_critical":` + value + "}")
}

// The town with each of these customers' rows marked as critical.
pub fn town_json_marking(ids: [Str]) -> Text {
  starts = ids.map(id => "\{\"id\": \"{id}\",")
  marks = starts.map(start => start + ` "is_critical": true,`)
  edited_town_json(List.filled_by(ids.size, i => (starts[i][..], marks[i][..])))
}

pub fn town_marking(ids: [Str]) -> Network { network_from(town_json_marking(ids)) }

// The town with more customers' rows, and any other edits.
pub fn town_json_with_customers(rows: [Text], edits: [(Str, Str)] = []) -> Text {
  start = `"customers": [`
  longer = start + rows.join(",") + ","
  edited_town_json(edits + [(start, longer[..])])
}

// Ids that are too many and too long for one datagram.
pub fn crowd_ids() -> List<Text> { List.filled_by(3000, i => "z".repeat(60) + i.zero_pad(4)) }

// The town with that crowd at the market, out of order. Each of `critical` has a marked row too.
pub fn crowded_town_json(critical: [Text] = []) -> Text {
  town_json_with_customers(
    crowd_ids().reversed().map(id => customer_row(id, "market", "A"))
      + critical.map(id => marked(customer_row(id, "pier", "A")))
  )
}

// Some of a large network's feeders. Each is a chain of 400 sections from its own source, with an
// open tie to the next one's far end. The first switch of an odd feeder is unknown. Only the feeder
// `served` has customers, who are five to a section.
pub fn feeders(numbers: [Int], served: Int) -> Snapshot {
  var plan = Snapshot { name: "large", sections: [], sources: [], switches: [], customers: [] }
  for feeder in numbers {
    ids = List<Name>.filled_by(400, i => "n{feeder}-{i}")
    plan.sources.push(Source { id: "g{feeder}", section: ids[0] })
    for i, id in ids {
      plan.sections.push(Section { id })
      if feeder == served {
        for k in 0..5 {
          plan.customers.push(Customer { id: "{id}-{k}", section: id, phases: all_phases })
        }
      }

      if i == 0 { continue }
      position: Position = if i == 1 and feeder % 2 == 1 { :unknown } else { :closed }
      plan.switches.push(Switch { id: "s{feeder}-{i}", from: ids[i - 1], to: id, position })
    }

    if numbers.has(feeder + 1) {
      plan.switches.push(Switch {
        id: "t{feeder}",
        from: ids[399],
        to: "n{feeder + 1}-399",
        position: :open,
      })
    }
  }

  plan
}

pub fn open(switch: Name, letters: Str = "") -> ChangeRequest {
  ChangeRequest { switch, action: :open, phases: Phases.read(letters) }
}

pub fn close(switch: Name, letters: Str = "") -> ChangeRequest {
  ChangeRequest { ..open(switch, letters), action: :close }
}

pub fn request_for(
  changes: [ChangeRequest],
  list: ListRequest? = none,
  section: Name = "market",
) -> Request {
  Request { id: "1", section, changes: copy changes, list }
}

// Returns the whole answer, before it's fitted to a datagram or written as JSON.
pub fn answer_to(
  network: Network,
  changes: [ChangeRequest] = [],
  section: Name = "market",
) -> Answer {
  study.answer(network, Question.new(network, request_for(changes, section: section)))
}

// Returns the reply that a display on this machine would get.
pub fn reply_to(
  network: Network,
  changes: [ChangeRequest],
  list: ListRequest? = none,
  section: Name = "market",
) -> Text {
  protocol.respond(network, "1", json.encode(request_for(changes, list, section)))
}

pub fn ids_in(reply: Str) -> List<Text> {
  json.parse(reply).at("list").at("customers").items().map(entry => copy entry.at("id").text())
}

pub fn remaining_in(reply: Str) -> Int { json.parse(reply).at("list").at("remaining").int() }
