import ./helpers { answer_to, close, open, town }

fn live_from(sources: [Name]) -> Feed {
  Feed { supply: :live, sources: copy sources, possible_sources: [] }
}

const no_feed = Feed { supply: :disconnected, sources: [], possible_sources: [] }

test "a section's source is named, and not the others on the grid" {
  expect answer_to(town()).phases.map(given => given.before) == [live_from(["north"]); 3]
  expect answer_to(town(), section: "pier").phases[0].before == live_from(["south"])
}

test "a source beyond an unknown switch is a possible one" {
  expect answer_to(town(), section: "quarry").phases[0].before
    == Feed { supply: :uncertain, sources: [], possible_sources: ["north"] }
}

test "each phase has its own sources" {
  network = town([(`"open"`, `"open", "poles": {"B": "closed", "C": "unknown"}`)])
  expect answer_to(network).phases.map(given => given.before) == [
    live_from(["north"]),
    live_from(["north", "south"]),
    Feed { supply: :live, sources: ["north"], possible_sources: ["south"] },
  ]
}

test "a source feeds only its own phases" {
  network = town([(`"section": "south-bus"`, `"section": "south-bus", "phases": "C"`)])
  expect answer_to(network, section: "pier").phases.map(given => given.before)
    == [no_feed, no_feed, live_from(["south"])]
}

test "a section can be moved to another source" {
  given = answer_to(town(), [open("N2"), close("TIE")]).phases[0]
  expect given.before == live_from(["north"]) and given.after == live_from(["south"])
}

test "opening one pole cuts off one phase" {
  expect answer_to(town(), [open("N1", "B")]).phases.map(given => given.after)
    == [live_from(["north"]), no_feed, live_from(["north"])]
}

test "a change settles an unknown switch" {
  expect answer_to(town(), [open("Q1")], section: "quarry").phases[0].after == no_feed
  expect answer_to(town(), [close("Q1")], section: "quarry").phases[0].after == live_from(["north"])
}

test "a section that an unknown switch could feed from behind isn't called disconnected" {
  expect answer_to(
    town([(`"open"`, `"unknown"`)]),
    [open("N1")],
    section: "high-st",
  ).phases[0].after == Feed { supply: :uncertain, sources: [], possible_sources: ["south"] }
}
