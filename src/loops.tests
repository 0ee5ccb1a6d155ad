import json
import ./helpers { answer_to, close, open, reply_to, town }
import ./question { ChangeRequest }

// Describes each loop that the changes make.
fn loops_of(network: Network, changes: [ChangeRequest]) -> List<Text> {
  answer_to(network, changes, section: "farm-spur").loops.map(made => {
    doubt = if made.is_certain { "" } else { "?" }
    span = if made.is_temporary is none { "" } else { " for now" }
    "{made.closed_by}{doubt} {made.phases}{span}: {(made.switches + made.sources).join(" ")}"
  })
}

test "closing a tie between two sources makes a loop, on the phases that are closed" {
  expect loops_of(town(), [close("TIE")]) == ["TIE ABC: N2 N1 S1 north south"]
  expect loops_of(town(), [close("TIE"), open("S1", "B")])
    == ["TIE AC: N2 N1 S1 north south", "TIE B for now: N2 N1 S1 north south"]
  expect loops_of(town(), [open("S1", "B"), close("TIE")]) == ["TIE AC: N2 N1 S1 north south"]
}

test "a transfer that opens first, a spur and a switch that's already closed make no loop" {
  expect loops_of(town(), [open("N2"), close("TIE")]).is_empty()
  expect loops_of(town(), [close("Q1")]).is_empty()
  expect loops_of(town([(`"open"`, `"closed"`)]), [close("TIE")]).is_empty()
}

fn town_with_tie_at_quarry() -> Network {
  town([(`"TIE", "from": "market"`, `"TIE", "from": "quarry"`)])
}

test "a loop through an unknown switch isn't certain" {
  expect loops_of(town_with_tie_at_quarry(), [close("TIE"), close("Q1", "A")])
    == ["Q1 A: N2 N1 S1 TIE north south", "TIE? BC: Q1 N2 N1 S1 north south"]
}

test "a loop through two closed switches is listed once" {
  expect loops_of(town_with_tie_at_quarry(), [close("Q1"), close("TIE")])
    == ["TIE ABC: Q1 N2 N1 S1 north south"]
}

test "a temporary loop is listed under the closing that completes it, if that comes in time" {
  expect loops_of(town_with_tie_at_quarry(), [close("TIE"), close("Q1"), open("N2")])
    == ["Q1 ABC for now: N2 N1 S1 TIE north south"]

  // Q1 is unknown, but counts as open until it's closed.
  expect loops_of(town_with_tie_at_quarry(), [close("TIE"), open("N2"), close("Q1")]).is_empty()
}

test "a later change that closes what's closed already doesn't hide a temporary loop" {
  expect loops_of(town(), [close("TIE"), open("N2"), close("S1")])
    == ["TIE ABC for now: N2 N1 S1 north south"]
}

test "a loop that may last is listed, and not the certain one that's opened later" {
  bypass = `{"id": "N3", "from": "high-st", "to": "market", "position": "unknown"}, `
  expect loops_of(town([(`{"id": "Q1"`, bypass + `{"id": "Q1"`)]), [close("TIE"), open("N2")])
    == ["TIE? ABC: N3 N1 S1 north south"]
}

test "a loop within one feeder has no sources, and is listed even if it has no supply" {
  network = town([(`"market", "to": "harbour"`, `"market", "to": "north-bus"`)])
  expect loops_of(network, [close("TIE")]) == ["TIE ABC: N2 N1"]
  expect loops_of(town([(`"market", "to": "harbour"`, `"pier", "to": "harbour"`)]), [
    open("S1"),
    close("TIE"),
  ]) == ["TIE ABC: "]
}

test "a loop whose phases run through different joints is listed once" {
  network = town([
    (
      `"to": "pier"}`,
      `"to": "pier", "phases": "A"}, {"from": "harbour", "to": "pier", "phases": "BC"}`,
    ),
    (`"market", "to": "harbour"`, `"market", "to": "pier"`),
  ])
  expect loops_of(network, [close("TIE")]) == ["TIE ABC: N2 N1 S1 north south"]
}

// Each loop in a reply, as it's written.
fn loops_in(reply: Str) -> List<Text> { json.parse(reply).at("loops").items().map(it => it.json()) }

// A loop through both of the town's feeders, which has these other fields.
fn tie_loop(fields: Str) -> Text {
  "\{{fields}," + `"sources":["north","south"],"switches":["N2","N1","S1"]}`
}

test "a transfer makes a temporary loop if its closing comes first, and is otherwise the same" {
  reply = reply_to(town(), [close("TIE"), open("N2")])
  made = tie_loop(`"closed_by":"TIE","phases":"ABC","is_certain":true,"is_temporary":true`)
  expect loops_in(reply) == [made]
  expect reply.count(
    `"before":{"supply":"live","sources":["north"],"possible_sources":[]},`
      + `"after":{"supply":"live","sources":["south"],"possible_sources":[]}`
  ) == 3
  expect reply.contains(`"customers":{"affected":0,"will_lose":0,"may_lose":0}`)
  expect reply_to(town(), [open("N2"), close("TIE")]) == reply.replace(made, "")
}

test "a loop is temporary only on the phases that are opened" {
  expect loops_in(reply_to(town(), [close("TIE"), open("N2", "A")])) == [
    tie_loop(`"closed_by":"TIE","phases":"A","is_certain":true,"is_temporary":true`),
    tie_loop(`"closed_by":"TIE","phases":"BC","is_certain":true`),
  ]
}

test "an opening elsewhere doesn't make a loop temporary" {
  reply = reply_to(town(), [close("TIE"), open("F1")])
  expect loops_in(reply) == [tie_loop(`"closed_by":"TIE","phases":"ABC","is_certain":true`)]
  expect reply.contains(`"will_lose":1,"may_lose":0`)
}

test "a temporary loop through an unknown switch isn't certain" {
  network = town([(`"high-st", "position": "closed"`, `"high-st", "position": "unknown"`)])
  expect loops_in(reply_to(network, [close("TIE"), open(each("N2", "N1"))]))
    == [tie_loop(`"closed_by":"TIE","phases":"ABC","is_certain":false,"is_temporary":true`)]
}

// The pier has a joint for each phase, and an open switch T2 from the market.
fn town_with_three_joints() -> Network {
  joints =
    Phase.all.map(phase => `{"from": "harbour", "to": "pier", "phases": "` + phase.letter + `"}`)
  town([
    (`{"from": "harbour", "to": "pier"}`, joints.join(",")),
    (
      `{"id": "Q1"`,
      `{"id": "T2", "from": "market", "to": "pier", "position": "open"}, {"id": "Q1"`,
    ),
  ])
}

test "a loop whose phases run through different joints is one entry" {
  network = town_with_three_joints()
  expect loops_in(reply_to(network, [close("T2")]))
    == [tie_loop(`"closed_by":"T2","phases":"ABC","is_certain":true`)]
  expect loops_in(reply_to(network, [close("T2"), close("TIE"), open("N2")])) == [
    tie_loop(`"closed_by":"T2","phases":"ABC","is_certain":true,"is_temporary":true`),
    `{"closed_by":"TIE","phases":"ABC","is_certain":true,"sources":[],"switches":["T2"]}`,
  ]
}

test "an entry for several phases has the place of the first" {
  changes = [close("T2", "C"), close("T2", "B"), close("T2", "A"), open("N2", "B")]
  expect loops_in(reply_to(town_with_three_joints(), changes)) == [
    tie_loop(`"closed_by":"T2","phases":"AC","is_certain":true`),
    tie_loop(`"closed_by":"T2","phases":"B","is_certain":true,"is_temporary":true`),
  ]
}
