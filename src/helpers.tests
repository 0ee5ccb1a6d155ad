import json
import ./network { Network }
import ./phases { Phases }
import ./question { ChangeRequest }
import ./snapshot { Name, Snapshot }

pub const town_json: Str = embed "../demo/town.json"

// Loads the demo's town, after replacing some of its text.
pub fn town(edits: [(Str, Str)] = []) -> Network {
  var text = copy town_json
  for (old_text, new_text) in edits {
    expect text.contains(old_text)
    text = text.replace(old_text, new_text)
  }

  Network.new(json.decode_strict<Snapshot>(text))
}

pub fn customer_row(id: Str, section: Str, letters: Str) -> Text {
  json.object().put("id", id).put("section", section).put("phases", letters).finish()
}

// Returns a customer's row with `value` as its `is_critical`.
pub fn marked(row: Str, value: Str = "true") -> Text {
  row.replace("}", `,"is_critical":` + value + "}")
}

// The town's text, with each of these customers' rows marked as critical.
pub fn town_json_marking(ids: [Str]) -> Text {
  town_json.lines()
    .map(line => {
      if ids.any(id => line.contains("\{\"id\": \"{id}\",")) { marked(line) } else { copy line }
    })
    .join("\n")
}

pub fn town_marking(ids: [Str]) -> Network {
  Network.new(json.decode_strict<Snapshot>(town_json_marking(ids)))
}

// The town with more customers' rows, and any other edits.
pub fn town_with_customers(rows: [Text], edits: [(Str, Str)] = []) -> Network {
  start = `"customers": [`
  longer = start + rows.join(",") + ","
  town(edits + [(start, longer[..])])
}

// Ids that are too many and too long for one datagram.
pub fn crowd_ids() -> List<Text> { List.filled_by(3000, i => "z".repeat(60) + i.zero_pad(4)) }

pub fn open(switch: Name, letters: Str = "") -> ChangeRequest {
  ChangeRequest { switch, action: :open, phases: Phases.read(letters) }
}

pub fn close(switch: Name, letters: Str = "") -> ChangeRequest {
  ChangeRequest { ..open(switch, letters), action: :close }
}
