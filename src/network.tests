import json
import ./helpers { customer_row, marked }

// Loads three sections, which carry ABC, AB and C, with these other lists.
fn load(
  sources: Str = `{"id":"g","section":"abc"}`,
  switches: Str = `{"id":"s","from":"abc","to":"ab","position":"open"}`,
  joints: Str = "",
  customers: Str = `{"id":"ann","section":"c","phases":"C"}`,
) -> Network {
  sections = `{"id":"abc"},{"id":"ab","phases":"AB"},{"id":"c","phases":"C"}`
  lists = `"sections":[`
    + sections
    + `],"sources":[`
    + sources
    + `],"switches":[`
    + switches
    + `],"joints":[`
    + joints
    + `],"customers":[`
    + customers
    + "]"
  Network.new(json.decode_strict<Snapshot>(`{"name":"test",` + lists + "}"))
}

test "a link is open on the phases that it doesn't have, and a pole can differ from its switch" {
  network = load(
    sources: `{"id":"g","section":"abc","phases":"AC"}`,
    switches: `{"id":"s","from":"abc","to":"ab","position":"closed","poles":{"B":"unknown"}}`,
    joints: `{"from":"c","to":"abc"}`,
  )
  expect network.positions(:a) == [:closed, :closed, :open]
  expect network.positions(:b) == [:open, :unknown, :open]
  expect network.positions(:c) == [:closed, :open, :closed]
}

test "one source, one switch and one customer are enough, and each is needed" {
  expect load().devices == [:source("g"), :switch("s")] and load().customers.ids == ["ann"]
  expect load(sources: "") fails EmptyList { list: "sources" }
  expect load(switches: "", joints: `{"from":"c","to":"abc"}`) fails EmptyList { list: "switches" }
  expect load(customers: "") fails EmptyList { list: "customers" }
}

test "a source that doesn't fit is refused" {
  expect load(sources: `{"id":"g","section":"x"}`) fails BadSnapshot { fault: :unknown_section, .. }
  expect load(sources: `{"id":"g","section":"c","phases":"A"}`) fails BadSnapshot {
    fault: :missing_phase,
    ..,
  }

  expect load(sources: `{"id":"g","section":"c"},{"id":"g","section":"ab"}`) fails BadSnapshot {
    list: "sources",
    index: 1,
    fault: :repeated_id,
  }
}

test "a switch that doesn't fit is refused" {
  switch = `{"id":"s","from":"abc","to":"ab","position":"open"}`
  expect load(switches: "{switch},{switch}") fails BadSnapshot {
    list: "switches",
    index: 1,
    fault: :repeated_id,
  }

  expect load(switches: switch.replace("}", `,"phases":"ABC"}`)) fails BadSnapshot {
    fault: :missing_phase,
    ..,
  }

  expect load(switches: switch.replace("}", `,"poles":{"C":"closed"}}`)) fails BadSnapshot {
    fault: :missing_pole,
    ..,
  }
}

test "a switch's position is never guessed" {
  expect load(switches: `{"id":"s","from":"abc","to":"ab"}`) fails json.Error { .. }
  expect load(switches: `{"id":"s","from":"abc","to":"ab","position":"ajar"}`) fails json.Error {
    ..,
  }
}

test "a pole that's listed has the position that's written for it, or the snapshot is refused" {
  words = Position.all.map(position => json.quote(position.name))
  others = [`null`, `false`, `true`, `0`, `1`, `""`, `"null"`, `"Open"`, `[]`, `[null]`, `{}`]
  (phase, position) = (each(Phase.all), each(words))  // The switch has no pole C.
  for written in words + others.map(other => copy other) {
    switch = `{"id":"s","from":"abc","to":"ab","position":`
      + "{position},\"poles\":\{\"{phase.letter}\":{written}}}"
    network = load(switches: switch) catch _ {
      expect phase == :c or not words.has(written)
      continue
    }

    expect phase != :c and json.quote(network.positions(phase)[1].name) == written
  }
}

test "a link whose phases are null has all that it could" {
  network = load(
    sources: `{"id":"g","section":"ab","phases":null}`,
    switches: `{"id":"s","from":"abc","to":"ab","position":"closed","phases":null}`,
    joints: `{"from":"c","to":"abc","phases":null}`,
  )
  expect network.positions(:a) == [:closed, :closed, :open]
  expect network.positions(:c) == [:open, :open, :closed]
}

test "a joint that doesn't fit is refused" {
  expect load(joints: each(`{"from":"x","to":"c"}`, `{"from":"c","to":"x"}`)) fails BadSnapshot {
    fault: :unknown_section,
    ..,
  }

  expect load(joints: `{"from":"c","to":"c"}`) fails BadSnapshot { fault: :same_ends, .. }
  expect load(joints: `{"from":"ab","to":"c"}`) fails BadSnapshot { fault: :missing_phase, .. }
}

fn customer_rows(rows: [(Str, Str, Str)]) -> Text {
  rows.map(((id, section, letters)) => customer_row(id, section, letters)).join(",")
}

test "customers are numbered in the order of their ids' bytes" {
  ids = ["\u{1f600}", "b", "é", "a9", "\u{ff5e}", "a10", "Z", "a", "b"]
  expect load(customers: customer_rows(ids.map(id => (id, "c", "C")))).customers.ids
    == ["Z", "a", "a10", "a9", "b", "é", "\u{ff5e}", "\u{1f600}"]
}

test "a customer's services are together, in the order of their sections' ids" {
  network = load(customers: customer_rows([
    ("bob", "c", "C"),
    ("bob", "abc", "A"),
    ("ann", "c", "C"),
    ("bob", "ab", "B"),
    ("cy", "ab", "A"),
    ("bob", "abc", "BC"),
  ]))
  found = network.customers.services_of(1)
  expect found.map(service => "{network.section_id(service.node)} {service.phases}")
    == ["ab B", "abc A", "abc BC", "c C"]
  expect network.customers.services_of(each(0, 2)).size == 1
}

test "a customer is critical if any of their rows says true" {
  values = ["true", "false", "null"]
  (first, second) = (each(values), each(values))
  rows = [
    customer_row("cy", "c", "C"),
    marked(customer_row("bob", "c", "C"), first),
    customer_row("bob", "abc", "A"),
    customer_row("ann", "c", "C"),
    marked(customer_row("bob", "ab", "B"), second),
  ]
  expect load(customers: rows.join(",")).customers.is_critical
    == [false, first == "true" or second == "true", false]
}

test "a customer's bad row is named by its place in the file" {
  expect load(customers: customer_rows([
    ("bob", "c", "C"),
    ("cy", "x", "A"),
    ("ann", "x", "A"),
  ])) fails BadSnapshot { index: 1, .. }
}

test "a customer that doesn't fit is refused" {
  expect load(customers: `{"id":"ann","section":"x","phases":"A"}`) fails BadSnapshot {
    list: "customers",
    fault: :unknown_section,
    ..,
  }

  expect load(customers: `{"id":"ann","section":"c","phases":"AC"}`) fails BadSnapshot {
    fault: :missing_phase,
    ..,
  }
}
