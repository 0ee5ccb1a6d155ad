// These tests run the real main on a simulated network and clock.
import json
import tasks
import server/scenarios { checkpoint, host, run_command, send_sigterm, udp_connect_to, write_bytes }
import ./helpers {
  close, crowd_ids, crowded_town_json, edited_town_json, feeders, ids_in, open, remaining_in,
  request_for, town_json, town_json_marking,
}
import ./listing { Limit, ListRequest }
import ./snapshot { Name }

with scenarios

fn with_server(snapshot: Str = town_json, scenario: fn()) {
  scenarios.run(
    main,
    settings: ["--listen", "0.0.0.0:8090", "--snapshot", "town.json"],
    files: [("town.json", snapshot)],
    scenario,
  )
}

// Starts the server with this snapshot, or with no file at all. It has to exit with 2, print
// nothing, and say `complaint` on standard error.
fn expect_no_start(
  snapshot: Str?,
  complaint: Str,
  options: Str = "--listen 127.0.0.1:8090 --snapshot town.json",
) {
  var files = List<(Str, [u8])>()
  if snapshot is some(text) { files.push(("town.json", text.bytes)) }
  scenarios.run(main, autostart: false, files: files, () => {
    ended = run_command(options)
    expect ended.exit_code == 2 and ended.stdout == ""
    expect ended.stderr.contains(complaint)
  })
}

// Sends one datagram from the named display, and returns the reply, which is empty if none came.
fn ask(display: Str, request: Str) -> Text {
  udp_connect_to(display, 8090)
  write_bytes(display, request, 1s).bytes().utf8_lossy()
}

const open_fuse = `{"id":"1","section":"farm-spur","changes":[{"switch":"F1","action":"open"}]}`

test "a display gets its answer in one datagram" {
  with_server(() => {
    expect ask("desk", open_fuse)
      == `{"reply_to":"1","snapshot":"town-0600","section":"farm-spur","phases":[{"phase":"B",`
        + `"before":{"supply":"live","sources":["north"],"possible_sources":[]},`
        + `"after":{"supply":"disconnected","sources":[],"possible_sources":[]}}],`
        + `"loops":[],"customers":{"affected":1,"will_lose":1,"may_lose":0}}`
  })
}

test "a request that can't be answered is told why" {
  with_server(() => {
    expect ask("desk", `{"id":"2","section":"low-st"}`)
      == `{"reply_to":"2","error":"unknown_section","detail":"low-st"}`
    expect ask("desk", open_fuse.replace("changes", "chnages"))
      .starts_with(`{"reply_to":"1","error":"bad_request"`)
  })
}

test "displays that ask at once each get the answer that they would alone" {
  requests = [
    `{"id":"0","section":"market"}`,
    `{"id":"1","section":"market","changes":[{"switch":"N1","action":"open"}]}`,
    `{"id":"2","section":"market","changes":[{"switch":"TIE","action":"close"}]}`,
  ]
  with_server(() => {
    alone = requests.map(request => ask("desk", request))
    expect alone.all(reply => reply.contains(`"before":{"supply":"live","sources":["north"],`))
    expect simulate(only: [], () => tasks.map_index(3, i => ask("desk-{i}", requests[i]))) == alone
    expect ask("desk", requests[0]) == alone[0]
  })
}

fn ask_from_elsewhere(request: Str) -> Text {
  host("desk").run_function(() => {
    :ok(socket) = Udp.connect("10.0.0.1", 8090) else panic("no socket")
    _ = Udp.write(socket, request)
    var reply = List<u8>()
    _ = tasks.limit_waits(1s, () => Udp.receive(socket, edit reply, max_datagram_size))
    reply.utf8_lossy()
  })
}

test "a display on another machine has to pad a short request" {
  with_server(() => {
    expect ask_from_elsewhere(open_fuse).contains(`"error":"needs_padding"`)
    expect ask_from_elsewhere(open_fuse.pad_end(1200)) == ask("desk", open_fuse)
  })
}

// Asks for a page of those who'd lose supply if N2 opened.
fn page_request(after: Str?, limit: Int = 1000) -> Text {
  list = ListRequest { limit: Limit(limit), after: after.map(id => Name(id)) }
  json.encode(request_for([open("N2")], list))
}

// Follows the pages from the first, and returns the ids on them all.
fn whole_list(limit: Int, send: fn(Text) -> Text) -> List<Text> {
  var ids = List<Text>()
  loop {
    reply = send(page_request(ids.last(), limit))
    ids += ids_in(reply)
    if remaining_in(reply) == 0 { return ids }
  }
}

fn everyone() -> List<Text> { ["clinic", "crusher", "flat"] + crowd_ids() }

test "another machine's pages are shortened to three times its request, and list everyone" {
  one_more = `,{"id":"`
    + "z".repeat(64)
    + `","risk":"will_lose","sections":[{"section":"market","will_lose":"A"}]}`
  with_server(snapshot: crowded_town_json(), () => {
    ids = whole_list(1000, request => {
      reply = ask_from_elsewhere(request.pad_end(1200))
      expect reply.size <= 3600 and (reply.size + one_more.size > 3600 or remaining_in(reply) == 0)
      reply
    })

    expect ids == everyone()
  })
}

test "another machine's pages list everyone once when the critical customers fill several" {
  critical = everyone().filter(id => id.ends_with("7"))
  with_server(snapshot: crowded_town_json(critical), () => {
    expect whole_list(1000, request => ask_from_elsewhere(request.pad_end(1200)))
      == critical + everyone().filter(id => not id.ends_with("7"))
  })
}

test "another machine only has to pad its request for one customer" {
  with_server(snapshot: crowded_town_json(), () => {
    request = page_request(none)
    note = ask_from_elsewhere(request)
    expect note.contains(`"error":"needs_padding"`)

    min_size = json.parse(note).at("min_size").int(min: 1)
    reply = ask_from_elsewhere(request.pad_end(min_size))
    expect ids_in(reply) == ["clinic"] and remaining_in(reply) == 3002
    expect ask_from_elsewhere(request.pad_end(min_size - 1)) == note
    expect ask_from_elsewhere(request.pad_end(30_000)) == ask("desk", request)
  })
}

test "another machine that pads to 21,836 bytes gets the same pages as this one" {
  (change_count, page_count) = each((2, 4), (1, 3))
  changes = copy [open("s2-1"), close("t0")][..change_count]
  with_server(snapshot: json.encode(feeders([0, 1, 2], served: 2)), () => {
    var ids = List<Text>()
    for _ in 0..page_count {
      list = ListRequest {
        limit: 1000,
        after: if ids.last() is some(id) { Name.of(id) } else { none },
      }

      request = json.encode(request_for(changes, list, section: "n0-300"))
      reply = ask_from_elsewhere(request.pad_end(21_836))
      expect reply == ask("desk", request) and reply.size <= 3 * 21_836
      ids += ids_in(reply)
      expect remaining_in(reply) == 1995 - ids.size
    }

    expect ids.size == 1995
  })
}

test "displays that page through a list at once each get all of it" {
  limits = [1000, 300, 170]
  with_server(snapshot: crowded_town_json(), () => {
    later = page_request("flat")
    asked_first = ask("desk", later)
    lists = simulate(only: [], () => tasks.map_index(3, i => {
      whole_list(limits[i], request => ask("desk-{i}", request))
    }))

    expect lists == [everyone(); 3] and ask("desk-0", later) == asked_first
  })
}

// This is short, so that it's run in many more orders.
test "displays that page through a short list at once each get all of it" {
  with_server(() => {
    lists = simulate(only: [], () => tasks.map_index(3, i => {
      whole_list(i + 1, request => ask("desk-{i}", request))
    }))

    expect lists.all(ids => ids == ["clinic", "crusher", "flat"])
  })
}

test "displays that page through a list at once each get its critical customers first" {
  with_server(snapshot: town_json_marking(["flat", "crusher"]), () => {
    lists = simulate(only: [], () => tasks.map_index(3, i => {
      whole_list(i + 1, request => ask("desk-{i}", request))
    }))

    expect lists.all(ids => ids == ["crusher", "flat", "clinic"])
  })
}

test "a datagram that isn't a request gets no reply, and nor does a reply" {
  with_server(() => {
    reply = ask("desk", `{"id":"1","section":"high-st"}`)
    for text in [reply, "hello", "\{", "[]", `{"id":7}`, `{"section":"high-st"}`] {
      expect ask("desk", text) == ""
    }

    expect ask("desk", `{"id":"1","section":"high-st"}`) == reply
  })
}

test "a request that begins with a byte-order mark is answered like any other" {
  with_server(() => {
    expect ask("desk", "\u{feff}{open_fuse}") == ask("desk", open_fuse)
  })
}

test "a datagram whose id has a control character gets no reply" {
  with_server(() => {
    for id in [`\u001f`, `\u007f`, `\u0085`, "\u{7f}", "\u{85}"] {
      expect ask("desk", `{"id":"` + id + `","section":"high-st"}`) == ""
    }

    expect ask("desk", `{"id":"é","section":"high-st"}`).starts_with(`{"reply_to":"é","snapshot"`)
  })
}

test "the server stops promptly when it's told to" {
  with_server(() => {
    since = checkpoint()
    send_sigterm()
    expect since.exit_codes() == [0] and checkpoint().at - since.at < 1000
  })
}

test "a second server on the same address exits with 1" {
  with_server(() => {
    ended = run_command("--listen 0.0.0.0:8090 --snapshot town.json")
    expect ended.exit_code == 1 and ended.stdout == ""
    expect ended.stderr.contains("in use")
  })
}

test "the server doesn't start without each of its options, and names it" {
  expect_no_start(town_json, complaint: "--snapshot", options: "--listen 127.0.0.1:8090")
  expect_no_start(town_json, complaint: "--listen", options: "--snapshot town.json")
}

test "the server doesn't start without a good snapshot" {
  twice = edited_town_json([(`{"id": "pier"}`, `{"id": "pier"}, {"id": "pier"}`)])
  complaint = "can't load the snapshot"
  expect_no_start(none, complaint)
  expect_no_start(town_json[..20], complaint)
  expect_no_start(twice, complaint)
}

// The town with `value` in place of one of its lists, or else without that list.
fn town_json_with_list(name: Str, value: Str?) -> Text {
  (before, rest) = town_json.cut_text(",\n  \"{name}\": [")
  after = rest?.cut(']').1 else panic("the town has no {name}")
  before + (value.map(text => ",\"{name}\":{text}") else "") + after
}

test "the server doesn't start without a source, a switch and a customer, and names the list" {
  name = each("sources", "switches", "customers")
  text = town_json_with_list(name, each("[]", "null", none))
  expect_no_start(text, complaint: name)
}

test "a snapshot needs no joints" {
  with_server(snapshot: town_json_with_list("joints", each("[]", none)), () => {
    expect ask("desk", `{"id":"1","section":"market"}`).count(`"before":{"supply":"live"`) == 3
  })
}

test "the server doesn't start with a field that it doesn't know, or with null for the joints" {
  misspelled = edited_town_json([(`"flat",`, `"flat", "is_critcal": true,`)])
  expect_no_start(misspelled, complaint: "customers[1]")

  with_fuses = edited_town_json([(`"joints":`, `"fuses": [], "joints":`)])
  expect_no_start(with_fuses, complaint: "isn't allowed here")
  expect_no_start(town_json_with_list("joints", "null"), complaint: "joints")
}

// The town, with another id in clinic's row at high-st.
fn town_json_with_clinic_as(id: Str) -> Text {
  edited_town_json([(`"clinic", "section": "high-st"`, json.quote(id) + `, "section": "high-st"`)])
}

test "the server doesn't start if a customer's id has a space at an end, and says which row" {
  text = town_json_with_clinic_as(each("clinic ", " clinic", " "))
  expect_no_start(text, complaint: "customers[5]")
}

test "customers' ids are otherwise compared byte for byte" {
  id = each("the clinic", "Clinic", "clinic\u{a0}")
  with_server(snapshot: town_json_with_clinic_as(id), () => {
    reply = ask("desk", json.encode(request_for([open("N1")], ListRequest {})))
    expect reply.contains(`"affected":6`)
    expect ids_in(reply) == [copy id, "bakery", "clinic", "crusher", "farm", "flat"].sorted()
  })
}

test "any other name may have a space at an end" {
  text = edited_town_json([("N2", " N2"), ("north", "north "), ("market", " market ")])
  with_server(snapshot: text, () => {
    request = request_for([open(" N2")], ListRequest { after: "clinic " }, section: " market ")
    expect ids_in(ask("desk", json.encode(request))) == ["crusher", "flat"]
  })
}

// The town with its fuse F1 open, apart from these poles.
fn town_json_with_poles(poles: Str) -> Text {
  edited_town_json([
    (`"farm-spur", "position": "closed"`, `"farm-spur", "position": "open", "poles": ` + poles),
  ])
}

// F1 has only the pole B.
test "the server doesn't start if a pole is null, and says which" {
  pole = each("A", "B", "C")
  text = town_json_with_poles("\{\"{pole}\": null}")
  expect_no_start(text, complaint: "switches[2].poles.{pole}")
}

test "the server doesn't start if a mark isn't true, false or null, and says which row" {
  value = each(`"yes"`, `1`, `0`, `"true"`, `""`, `[true]`, `{}`)
  text = edited_town_json([(`"flat",`, `"flat", "is_critical": ` + value + ",")])
  expect_no_start(text, complaint: "customers[1].is_critical")
}

test "a section beyond a pole whose reading is lost is uncertain" {
  with_server(snapshot: town_json_with_poles(`{"B": "unknown"}`), () => {
    expect ask("desk", `{"id":"1","section":"farm-spur"}`)
      .contains(`"before":{"supply":"uncertain","sources":[],"possible_sources":["north"]}`)
  })
}
