import ./helpers { close, open, town }
import ./phases { Phase, Phases }
import ./question { ChangeRequest, max_changes }
import ./snapshot { Section, Snapshot, Switch }
import ./study { PhaseAnswer }

// The longest that a name can be in JSON.
const long_name: Name = "\"".repeat(64)

// A reply with as many loops as there can be, and lists of `size` names.
fn large_reply(size: Size) -> Reply {
  names = List.filled(size, long_name)
  feed = Feed { supply: :disconnected, sources: names, possible_sources: names }
  made = NewLoop {
    closed_by: long_name,
    phases: Phases { a: true },
    is_certain: false,
    is_temporary: true,
    sources: [long_name, long_name],
    switches: names,
  }

  most = Size.max_items()
  Reply {
    reply_to: long_name,
    snapshot: long_name,
    section: long_name,
    phases: List.filled(3, PhaseAnswer { phase: :a, before: feed, after: feed }),
    loops: List.filled(3 * max_changes, made),
    customers: Counts { affected: most, will_lose: most, may_lose: most },
  }
}

test "the largest reply fits in a datagram, with every loop and count" {
  whole = large_reply(300)
  text = whole.encoded_to_fit()
  cut = json.decode<Reply>(text)
  expect text.size <= max_datagram_size and cut.lists_cut_to == 0
  expect cut.loops.size == whole.loops.size and cut.customers == whole.customers
}

test "a section's source is still named when the loops' names fill the datagram" {
  var reply = large_reply(4)
  feed = Feed { supply: :live, sources: ["north"], possible_sources: ["south"] }
  reply.phases = [PhaseAnswer { phase: :a, before: feed, after: feed }]
  expect json.decode<Reply>(reply.encoded_to_fit()).phases == reply.phases
}

test "lists are only cut if they have to be, and the reply says so" {
  var reply = large_reply(20)
  reply.loops.truncate(1)
  expect json.decode<Reply>(reply.encoded_to_fit()) == reply

  reply.loops[0].switches = List.filled(1000, long_name)
  cut = json.decode<Reply>(reply.encoded_to_fit())
  expect cut.lists_cut_to == 64 and cut.loops[0].switches.size == 64 and cut.phases == reply.phases
}

test "a damaged request gets a reply that isn't itself a request" (at: u8, byte: u8) {
  var datagram = copy `{"id":"1","section":"market","changes":[{"switch":"N1","action":"open","phases":"AB"}]}`.bytes
  datagram[at % datagram.size] = byte
  if request_id(datagram) is some(id) {
    reply = respond(town(), id, datagram)
    expect reply.starts_with(`{"reply_to":`) and request_id(reply) is none
  }
}

test "a short request from another machine is told how far to pad, and is then answered" {
  request = `{"id":"1","section":"pier"}`
  reply = respond(town(), "1", request)
  note = limit_growth(reply, "1", request.size) else panic("no note")
  expect note.starts_with(`{"reply_to":"1","error":"needs_padding","min_size":`)

  min_size = json.decode<PaddingReply>(note).min_size
  padded = request.pad_end(min_size)
  expect limit_growth(respond(town(), "1", padded), "1", padded.size) == reply
  expect limit_growth(reply, "1", min_size - 1) == note
}

test "a datagram that's too short even for that gets nothing" {
  expect limit_growth(respond(town(), "1", `{"id":"1"}`), "1", 10) is none
}

fn ask(network: Network, changes: [ChangeRequest]) -> Text {
  respond(network, "1", json.encode(Request { id: "1", section: "market", changes: copy changes }))
}

// Each loop in a reply, as it's written.
fn loops_in(reply: Str) -> List<Text> { json.parse(reply).at("loops").items().map(it => it.json()) }

// A loop through both of the town's feeders, which has these other fields.
fn tie_loop(fields: Str) -> Text {
  "\{{fields}," + `"sources":["north","south"],"switches":["N2","N1","S1"]}`
}

test "a transfer makes a temporary loop if its closing comes first, and is otherwise the same" {
  reply = ask(town(), [close("TIE"), open("N2")])
  made = tie_loop(`"closed_by":"TIE","phases":"ABC","is_certain":true,"is_temporary":true`)
  expect loops_in(reply) == [made]
  expect reply.count(
    `"before":{"supply":"live","sources":["north"],"possible_sources":[]},`
      + `"after":{"supply":"live","sources":["south"],"possible_sources":[]}`
  ) == 3
  expect reply.contains(`"customers":{"affected":0,"will_lose":0,"may_lose":0}`)
  expect ask(town(), [open("N2"), close("TIE")]) == reply.replace(made, "")
}

test "a loop is temporary only on the phases that are opened" {
  expect loops_in(ask(town(), [close("TIE"), open("N2", "A")])) == [
    tie_loop(`"closed_by":"TIE","phases":"A","is_certain":true,"is_temporary":true`),
    tie_loop(`"closed_by":"TIE","phases":"BC","is_certain":true`),
  ]
}

test "an opening elsewhere doesn't make a loop temporary" {
  reply = ask(town(), [close("TIE"), open("F1")])
  expect loops_in(reply) == [tie_loop(`"closed_by":"TIE","phases":"ABC","is_certain":true`)]
  expect reply.contains(`"will_lose":1,"may_lose":0`)
}

test "a temporary loop through an unknown switch isn't certain" {
  network = town([(`"high-st", "position": "closed"`, `"high-st", "position": "unknown"`)])
  expect loops_in(ask(network, [close("TIE"), open(each("N2", "N1"))]))
    == [tie_loop(`"closed_by":"TIE","phases":"ABC","is_certain":false,"is_temporary":true`)]
}

// The pier has a joint for each phase, and an open switch T2 from the market.
fn town_with_three_joints() -> Network {
  joints =
    Phase.all.map(phase => `{"from": "harbour", "to": "pier", "phases": "` + phase.letter + `"}`)
  town([
    (`{"from": "harbour", "to": "pier"}`, joints.join(",")),
    (
      `{"id": "Q1"`,
      `{"id": "T2", "from": "market", "to": "pier", "position": "open"}, {"id": "Q1"`,
    ),
  ])
}

test "a loop whose phases run through different joints is one entry" {
  network = town_with_three_joints()
  expect loops_in(ask(network, [close("T2")]))
    == [tie_loop(`"closed_by":"T2","phases":"ABC","is_certain":true`)]
  expect loops_in(ask(network, [close("T2"), close("TIE"), open("N2")])) == [
    tie_loop(`"closed_by":"T2","phases":"ABC","is_certain":true,"is_temporary":true`),
    `{"closed_by":"TIE","phases":"ABC","is_certain":true,"sources":[],"switches":["T2"]}`,
  ]
}

test "an entry for several phases has the place of the first" {
  changes = [close("T2", "C"), close("T2", "B"), close("T2", "A"), open("N2", "B")]
  expect loops_in(ask(town_with_three_joints(), changes)) == [
    tie_loop(`"closed_by":"T2","phases":"AC","is_certain":true`),
    tie_loop(`"closed_by":"T2","phases":"B","is_certain":true,"is_temporary":true`),
  ]
}

test "loops that differ only in names that are cut stay apart" {
  // T is across a long chain, whose last step has one switch for A and another for B and C.
  length = 1000
  var plan = Snapshot { name: "chain", sections: [], sources: [], customers: [] }
  nodes = List<Name>.filled_by(length + 1, i => if i == 0 { "market" } else { "n{i}" })
  plan.sections = nodes.map(id => Section { id })
  plan.switches = List.filled_by(length, i => {
    Switch { id: i.zero_pad(64), from: nodes[i], to: nodes[i + 1], position: :closed }
  })

  plan.switches.push(Switch { ..plan.switches[length - 1], id: "BC", phases: Phases.read("BC") })
  plan.switches[length - 1].phases = Phases.read("A")
  plan.switches.push(Switch { id: "T", from: "market", to: nodes[length], position: :open })

  reply = json.decode<Reply>(ask(Network.new(plan), [close("T")]))
  expect reply.loops.map(made => "{made.phases}") == ["A", "BC"]
  expect reply.lists_cut_to == 256 and reply.loops[0].switches == reply.loops[1].switches
}
