import json
import ./snapshot { Snapshot }

const town_json: Str = embed "../demo/town.json"

// Loads the demo's town, after replacing some of its text.
fn town(edits: [(Str, Str)] = []) -> Network {
  var text = copy town_json
  for (old_text, new_text) in edits {
    expect text.contains(old_text)
    text = text.replace(old_text, new_text)
  }

  Network.new(json.decode_strict<Snapshot>(text))
}

fn ask(network: Network, section: Str) -> Answer {
  answer(network, network.section(section) else panic("no such section"))
}

fn live_from(sources: [Name]) -> Feed {
  Feed { supply: :live, sources: copy sources, possible_sources: [] }
}

const no_feed = Feed { supply: :disconnected, sources: [], possible_sources: [] }

test "a section's source is named, and not the others on the grid" {
  expect ask(town(), "market").phases.map(given => given.feed) == [live_from(["north"]); 3]
  expect ask(town(), "pier").phases[0].feed == live_from(["south"])
}

test "only the phases that a section carries are answered" {
  expect ask(town(), "farm-spur").phases.map(given => given.phase) == [:b]
}

test "a source beyond an unknown switch is a possible one" {
  expect ask(town(), "quarry").phases[0].feed
    == Feed { supply: :uncertain, sources: [], possible_sources: ["north"] }
}

test "each phase has its own sources" {
  network = town([(`"open"`, `"open", "poles": {"B": "closed", "C": "unknown"}`)])
  expect ask(network, "market").phases.map(given => given.feed) == [
    live_from(["north"]),
    live_from(["north", "south"]),
    Feed { supply: :live, sources: ["north"], possible_sources: ["south"] },
  ]
}

test "a source feeds only its own phases" {
  network = town([(`"section": "south-bus"`, `"section": "south-bus", "phases": "C"`)])
  expect ask(network, "pier").phases.map(given => given.feed)
    == [no_feed, no_feed, live_from(["south"])]
}
