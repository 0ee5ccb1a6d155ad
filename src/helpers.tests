import json
import ./network { Network }
import ./phases { Phases, all_phases }
import ./question { ChangeRequest }
import ./snapshot { Customer, Name, Section, Snapshot, Source, Switch }
import ./supply { Position }

pub const town_json: Str = embed "../demo/town.json"

// Loads the demo's town, after replacing some of its text.
pub fn town(edits: [(Str, Str)] = []) -> Network {
  var text = copy town_json
  for (old_text, new_text) in edits {
    expect text.contains(old_text)
    text = text.replace(old_text, new_text)
  }

  Network.new(json.decode_strict<Snapshot>(text))
}

pub fn customer_row(id: Str, section: Str, letters: Str) -> Text {
  json.object().put("id", id).put("section", section).put("phases", letters).finish()
}

// Returns a customer's row with `value` as its `is_critical`.
pub fn marked(row: Str, value: Str = "true") -> Text {
  row.replace("}", `,"is_critical":` + value + "}")
}

// The town's text, with each of these customers' rows marked as critical.
pub fn town_json_marking(ids: [Str]) -> Text {
  town_json.lines()
    .map(line => {
      if ids.any(id => line.contains("\{\"id\": \"{id}\",")) { marked(line) } else { copy line }
    })
    .join("\n")
}

pub fn town_marking(ids: [Str]) -> Network {
  Network.new(json.decode_strict<Snapshot>(town_json_marking(ids)))
}

// The town with more customers' rows, and any other edits.
pub fn town_with_customers(rows: [Text], edits: [(Str, Str)] = []) -> Network {
  start = `"customers": [`
  longer = start + rows.join(",") + ","
  town(edits + [(start, longer[..])])
}

// Ids that are too many and too long for one datagram.
pub fn crowd_ids() -> List<Text> { List.filled_by(3000, i => "z".repeat(60) + i.zero_pad(4)) }

// Some of a large network's feeders. Each is a chain of 400 sections from its own source, with an
// open tie to the next one's far end. The first switch of an odd feeder is unknown. Only the feeder
// `served` has customers, who are five to a section.
pub fn feeders(numbers: [Int], served: Int) -> Snapshot {
  var plan = Snapshot { name: "large", sections: [], sources: [], switches: [], customers: [] }
  for feeder in numbers {
    ids = List<Name>.filled_by(400, i => "n{feeder}-{i}")
    plan.sources.push(Source { id: "g{feeder}", section: ids[0] })
    for i, id in ids {
      plan.sections.push(Section { id })
      if feeder == served {
        for k in 0..5 {
          plan.customers.push(Customer { id: "{id}-{k}", section: id, phases: all_phases })
        }
      }

      if i == 0 { continue }
      position: Position = if i == 1 and feeder % 2 == 1 { :unknown } else { :closed }
      plan.switches.push(Switch { id: "s{feeder}-{i}", from: ids[i - 1], to: id, position })
    }

    if numbers.has(feeder + 1) {
      plan.switches.push(Switch {
        id: "t{feeder}",
        from: ids[399],
        to: "n{feeder + 1}-399",
        position: :open,
      })
    }
  }

  plan
}

pub fn open(switch: Name, letters: Str = "") -> ChangeRequest {
  ChangeRequest { switch, action: :open, phases: Phases.read(letters) }
}

pub fn close(switch: Name, letters: Str = "") -> ChangeRequest {
  ChangeRequest { ..open(switch, letters), action: :close }
}
