// Runs the built server on real sockets, with 200,000 sections and a million customers.
import exec
import io
import json
import net
import settings
import tasks

const feeder_count = 500
const feeder_length = 400
const customers_per_section = 5

// Each feeder is a chain of switches from its own source, with an open tie to the next feeder's far
// end. The first switch of each odd feeder is unknown. One customer has a row at every section.
// Each section of feeder 9 has a critical customer.
fn large_snapshot() -> Text {
  var sections = List<Text>()
  var sources = List<Text>()
  var switches = List<Text>()
  var customers = List<Text>()
  for feeder in 0..feeder_count {
    sources.push(json.object().put("id", "g{feeder}").put("section", "n{feeder}-0").finish())
    for i in 0..feeder_length {
      section = "n{feeder}-{i}"
      sections.push(json.object().put("id", section).finish())
      for k in 0..customers_per_section {
        customers.push(
          json.object()
            .put("id", "{section}-{k}")
            .put("section", section)
            .put("phases", "ABC")
            .put("is_critical", feeder == 9 and k == 0)
            .finish()
        )
      }

      customers.push(
        json.object().put("id", "lights").put("section", section).put("phases", "A").finish()
      )

      if i == 0 { continue }
      position = if i == 1 and feeder % 2 == 1 { "unknown" } else { "closed" }
      switches.push(switch("s{feeder}-{i}", "n{feeder}-{i - 1}", section, position))
    }

    last = feeder_length - 1
    switches.push(
      switch("t{feeder}", "n{feeder}-{last}", "n{(feeder + 1) % feeder_count}-{last}", "open")
    )
  }

  lists = [
    ("sections", sections),
    ("sources", sources),
    ("switches", switches),
    ("customers", customers),
  ]
  `{"name":"large",`
    + lists.map(((name, items)) => "\"{name}\":[{items.join(",")}]").join(",")
    + "}"
}

fn switch(id: Str, from: Str, to: Str, position: Str) -> Text {
  json.object().put("id", id).put("from", from).put("to", to).put("position", position).finish()
}

fn change(action: Str, id: Str) -> Text {
  json.object().put("switch", id).put("action", action).finish()
}

fn request(changes: [Text], list: Str = "null") -> Text {
  `{"id":"1","section":"n0-300","changes":[` + changes.join(",") + `],"list":` + list + "}"
}

fn receive(socket: net.Socket) -> Text {
  var reply = List<u8>()
  _ = tasks.limit_waits(40s, () => Udp.receive(socket, edit reply, 65_507))
  reply.utf8_lossy()
}

fn ask(socket: net.Socket, text: Str) -> Text {
  if Udp.write(socket, text) is not :sent { panic("the request wasn't sent") }
  receive(socket)
}

fn ask_for_page(display: net.Socket, changes: [Text], after: Str?) -> Text {
  list = json.object().put("limit", 1000).put("after", after).finish()
  ask(display, request(changes, list).pad_end(65_507))
}

// Asks for the first of the largest pages, which has all of the affected critical customers and
// then the first of the others. Then it follows the last of the pages to the end.
fn check_list(display: net.Socket, opened: [Text]) {
  first = ask_for_page(display, opened, none)
  if not first.contains(`"more_sections":19190`) { panic("wrong sections") }

  entries = json.parse(first).at("list").at("customers").items().map(entry => entry.json())
  for i in 0..300 {
    if not entries[i].starts_with("\{\"id\":\"n9-{100 + i}-0\",\"is_critical\":true,") {
      panic("a critical customer is out of place")
    }
  }

  if first.count("is_critical") != 300 { panic("wrong marks") }
  if not ask_for_page(display, opened, "n9-399-0").contains(`"customers":[{"id":"lights",`) {
    panic("the others don't follow the critical customers")
  }

  // After this made-up name come feeders 7, 8 and 9, with the same critical customers first.
  later = json.parse(ask_for_page(display, opened, "n7"))
  later_entries = later.at("list").at("customers").items().map(entry => entry.json())
  if later_entries[..300] != entries[..300]
      or later_entries.size + later.at("list").at("remaining").int() != 4500 {
    panic("a made-up name skips customers")
  }

  // These are their other customers, who follow the last id of feeder 69.
  var last = "n69-99-4", listed = 0, will_lose = 0
  while listed < 4200 {
    reply = ask_for_page(display, opened, last)
    document = json.parse(reply)
    for entry in document.at("list").at("customers").items() {
      id = entry.at("id").text()
      if id <= last { panic("the list is out of order") }
      last = id
      listed += 1
      will_lose += Int(entry.at("risk").text() == "will_lose")
    }

    if document.at("list").at("remaining").int() != 4200 - listed { panic("wrong remaining") }
  }

  if will_lose != 1500 { panic("wrong risks") }
}

fn main() {
  program = Env.get("PROGRAM") else panic("PROGRAM isn't set")
  port = settings.port("PORT") else panic("PORT isn't set")
  io.save("large.json", large_snapshot())
  command = exec.any_program(program, ["--listen", "127.0.0.1:{port}", "--snapshot", "large.json"])
  :started(server) = exec.start(command, exec.Start { output: :pipe, error: :inherit })
    else panic("the server didn't start")
  if Exec.stream(server, :output)?.next() is none { panic("the server didn't start") }
  :ok(display) = Udp.connect("127.0.0.1", port) else panic("no socket")

  // The largest request opens 64 switches, each with 300 sections beyond it.
  opened = List.filled_by(64, feeder => change("open", "s{feeder}-100"))
  openings = request(opened).pad_end(65_507)
  counts = `"customers":{"affected":96001,"will_lose":48001,"may_lose":48000}`
  if not ask(display, openings).contains(counts) { panic("wrong counts") }

  check_list(display, opened)

  // The slowest one closes 64 ties. Each loop has 798 other switches, which can't all be listed.
  closings = request(List.filled_by(64, feeder => change("close", "t{feeder}")))
  reply = ask(display, closings)
  if reply.count("closed_by") != 64 or not reply.contains("lists_cut_to") { panic("wrong loops") }

  // With an opening in place of one of those, the loops leave half of the datagram for a page.
  crowding = [change("open", "s400-1")] + List.filled_by(63, feeder => change("close", "t{feeder}"))
  crowded = ask_for_page(display, crowding, none)
  (rest, page) = crowded.cut_text(`,"list":`)
  if rest.count("closed_by") != 63 or rest.size >= 32_753 or (page?.size else 0) < 32_000 {
    panic("the loops crowd out the page")
  }

  // The most transfers that fit close 32 ties, and then open a feed beside each.
  transfers = List.filled_by(32, pair => change("close", "t{2 * pair}"))
    + List.filled_by(32, pair => change("open", "s{2 * pair}-100"))
  if ask(display, request(transfers)).count(`"is_temporary":true`) != 32 {
    panic("wrong temporary loops")
  }

  // Another address floods the server with those, until it's turned away.
  :ok(flooder) = Udp.listen("127.0.0.2", 0) else panic("no socket")
  for _ in 0..200 {
    _ = Udp.send(flooder, "127.0.0.1", port, closings)
    _ = tasks.sleep(1ms)
  }

  loop {
    told = receive(flooder)
    if told.is_empty() { panic("the flood was never turned away") }
    if told.contains(`"error":"busy"`) { break }
  }

  if not ask(display, openings).contains(counts) { panic("no answer during a flood") }

  if exec.stop(server, :term, 10s) is not :exited(0) { panic("the server didn't stop cleanly") }
}
