import json
import ./network { Network }
import ./phases { Phases }
import ./question { ChangeRequest }
import ./snapshot { Name, Snapshot }

pub const town_json: Str = embed "../demo/town.json"

// Loads the demo's town, after replacing some of its text.
pub fn town(edits: [(Str, Str)] = []) -> Network {
  var text = copy town_json
  for (old_text, new_text) in edits {
    expect text.contains(old_text)
    text = text.replace(old_text, new_text)
  }

  Network.new(json.decode_strict<Snapshot>(text))
}

pub fn open(switch: Name, letters: Str = "") -> ChangeRequest {
  ChangeRequest { switch, action: :open, phases: Phases.read(letters) }
}

pub fn close(switch: Name, letters: Str = "") -> ChangeRequest {
  ChangeRequest { ..open(switch, letters), action: :close }
}
