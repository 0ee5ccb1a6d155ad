import json
import ./helpers { small_network }

test "a link is open on the phases that it doesn't have, and a pole can differ from its switch" {
  network = small_network(
    sources: `{"id":"g","section":"abc","phases":"AC"}`,
    switches: `{"id":"s","from":"abc","to":"ab","position":"closed","poles":{"B":"unknown"}}`,
    joints: `{"from":"c","to":"abc"}`,
  )
  expect network.positions(:a) == [:closed, :closed, :open]
  expect network.positions(:b) == [:open, :unknown, :open]
  expect network.positions(:c) == [:closed, :open, :closed]
}

test "one source, one switch and one customer are enough, and each is needed" {
  expect small_network().devices == [:source("g"), :switch("s")]
    and small_network().customers.ids == ["ann"]
  expect small_network(sources: "") fails EmptyList { list: "sources" }
  expect small_network(switches: "", joints: `{"from":"c","to":"abc"}`) fails EmptyList {
    list: "switches",
  }

  expect small_network(customers: "") fails EmptyList { list: "customers" }
}

test "a source that doesn't fit is refused" {
  expect small_network(sources: `{"id":"g","section":"x"}`) fails BadSnapshot {
    fault: :unknown_section,
    ..,
  }

  expect small_network(sources: `{"id":"g","section":"c","phases":"A"}`) fails BadSnapshot {
    fault: :missing_phase,
    ..,
  }

  expect small_network(
    sources: `{"id":"g","section":"c"},{"id":"g","section":"ab"}`
  ) fails BadSnapshot { list: "sources", index: 1, fault: :repeated_id }
}

test "a switch that doesn't fit is refused" {
  switch = `{"id":"s","from":"abc","to":"ab","position":"open"}`
  expect small_network(switches: "{switch},{switch}") fails BadSnapshot {
    list: "switches",
    index: 1,
    fault: :repeated_id,
  }

  expect small_network(switches: switch.replace("}", `,"phases":"ABC"}`)) fails BadSnapshot {
    fault: :missing_phase,
    ..,
  }

  expect small_network(
    switches: switch.replace("}", `,"poles":{"C":"closed"}}`)
  ) fails BadSnapshot { fault: :missing_pole, .. }
}

test "a switch's position is never guessed" {
  expect small_network(switches: `{"id":"s","from":"abc","to":"ab"}`) fails json.Error { .. }
  expect small_network(
    switches: `{"id":"s","from":"abc","to":"ab","position":"ajar"}`
  ) fails json.Error { .. }
}

test "a pole that's listed has the position that's written for it, or the snapshot is refused" {
  words = Position.all.map(position => json.quote(position.name))
  others = [`null`, `false`, `true`, `0`, `1`, `""`, `"null"`, `"Open"`, `[]`, `[null]`, `{}`]
  (phase, position) = (each(Phase.all), each(words))  // The switch has no pole C.
  for written in words + others.map(other => copy other) {
    switch = `{"id":"s","from":"abc","to":"ab","position":`
      + "{position},\"poles\":\{\"{phase.letter}\":{written}}}"
    network = small_network(switches: switch) catch _ {
      expect phase == :c or not words.has(written)
      continue
    }

    expect phase != :c and json.quote(network.positions(phase)[1].name) == written
  }
}

test "a link whose phases are null has all that it could" {
  network = small_network(
    sources: `{"id":"g","section":"ab","phases":null}`,
    switches: `{"id":"s","from":"abc","to":"ab","position":"closed","phases":null}`,
    joints: `{"from":"c","to":"abc","phases":null}`,
  )
  expect network.positions(:a) == [:closed, :closed, :open]
  expect network.positions(:c) == [:open, :open, :closed]
}

test "a joint that doesn't fit is refused" {
  expect small_network(
    joints: each(`{"from":"x","to":"c"}`, `{"from":"c","to":"x"}`)
  ) fails BadSnapshot { fault: :unknown_section, .. }

  expect small_network(joints: `{"from":"c","to":"c"}`) fails BadSnapshot { fault: :same_ends, .. }
  expect small_network(joints: `{"from":"ab","to":"c"}`) fails BadSnapshot {
    fault: :missing_phase,
    ..,
  }
}
