// Compares replies with a slow model that tries every state of the unknown switches. The model
// works from the snapshot's names, and calls none of the tracing code. It writes and reads the JSON
// in its own way, so that a field that the program misnames is noticed.
import json { Json }
import random
import ./changes { Action }
import ./network { Network }
import ./phases { Phase, Phases, all_phases }
import ./protocol
import ./question { ChangeRequest, Request }
import ./snapshot { Customer, Joint, Name, Poles, Section, Snapshot, Source, Switch }
import ./supply { Position }

// A reply, as README.md describes it.
data Reply is Json {
  reply_to: Text,
  snapshot: Text,
  section: Text,
  phases: List<PhaseReply>,
  loops: List<Loop>,
  customers: Counts,
  list: Page? = none,
}

data PhaseReply { phase: Text, before: Feed, after: Feed }
data Feed { supply: Text, sources: List<Text>, possible_sources: List<Text> }
data Counts { affected: Int, will_lose: Int, may_lose: Int }

data Page { customers: List<Entry>, remaining: Int }
data Entry { id: Text, is_critical: Bool? = none, risk: Text, sections: List<Site> }
data Site { section: Text, will_lose: Text? = none, may_lose: Text? = none }

data Loop {
  closed_by: Text,
  phases: Text,
  is_certain: Bool,
  is_temporary: Bool? = none,
  sources: List<Text>,
  switches: List<Text>,
}

fn letter(phase: Phase) -> Text { phase.name.upper_ascii() }

fn letters(phases: Phases) -> Text {
  Phase.all.filter(phase => phases.has(phase)).map(letter).join("")
}

// Writes an object whose members are text, leaving out those that are none. `more` is added as is.
fn object(members: [(Str, Text?)], more: Str = "") -> Text {
  written = members.filter_map(((name, value)) => value.map(text => "\"{name}\":\"{text}\""))
  "\{{written.join(",")}{more}}"
}

fn list(name: Str, items: [Text]) -> Text { ",\"{name}\":[{items.join(",")}]" }

fn switch_json(switch: Switch) -> Text {
  poles = [("A", switch.poles.a), ("B", switch.poles.b), ("C", switch.poles.c)]
  object(
    [
      ("id", switch.id),
      ("from", switch.from),
      ("to", switch.to),
      ("position", switch.position.name),
      ("phases", switch.phases.map(letters)),
    ],
    `,"poles":` + object(poles.map(((pole, position)) => (pole, position.map(it => copy it.name)))),
  )
}

fn snapshot_json(plan: Snapshot) -> Text {
  sections = plan.sections.map(section => object([
    ("id", section.id),
    ("phases", if section.phases == all_phases { none } else { letters(section.phases) }),
  ]))
  sources = plan.sources.map(source => {
    object([("id", source.id), ("section", source.section), ("phases", source.phases.map(letters))])
  })

  joints = plan.joints.map(joint => {
    object([("from", joint.from), ("to", joint.to), ("phases", joint.phases.map(letters))])
  })

  customers = plan.customers.map(row => {
    mark = row.is_critical.map(is_critical => ",\"is_critical\":{is_critical}") else ""
    object([("id", row.id), ("section", row.section), ("phases", letters(row.phases))], mark)
  })

  object(
    [("name", plan.name)],
    list("sections", sections)
      + list("sources", sources)
      + list("switches", plan.switches.map(switch_json))
      + list("joints", joints)
      + list("customers", customers),
  )
}

fn request_json(request: Request, more: Str = "") -> Text {
  changes = request.changes.map(change => object([
    ("switch", change.switch),
    ("action", change.action.name),
    ("phases", change.phases.map(letters)),
  ]))
  object([("id", request.id), ("section", request.section)], list("changes", changes) + more)
}

fn load(plan: Snapshot) -> Network {
  Network.new(json.decode_strict<Snapshot>(snapshot_json(plan)))
}

fn ask(network: Network, datagram: Str) -> Reply {
  id = protocol.request_id(datagram) else panic("the request got no reply")
  json.decode_strict<Reply>(protocol.respond(network, id, datagram))
}

// A conductor on one phase. A joint has no name.
data Wire { name: Text, from: Text, to: Text, before: Position, after: Position }

// The wires that really conduct.
data World { before: List<Wire>, after: List<Wire> }

fn carries(listed: Phases?, phase: Phase) -> Bool { listed?.has(phase) else true }

fn is_carried(plan: Snapshot, id: Str, phase: Phase) -> Bool {
  plan.sections.any(section => section.id == id and section.phases.has(phase))
}

fn wires_on(plan: Snapshot, changes: [ChangeRequest], phase: Phase) -> List<Wire> {
  var wires = List<Wire>()
  for source in plan.sources.filter(source => carries(source.phases, phase)) {
    wires.push(Wire {
      name: source.id,
      from: "grid",
      to: source.section,
      before: :closed,
      after: :closed,
    })
  }

  for joint in plan.joints.filter(joint => carries(joint.phases, phase)) {
    wires.push(Wire { name: "", from: joint.from, to: joint.to, before: :closed, after: :closed })
  }

  for switch in plan.switches.filter(switch => carries(switch.phases, phase)) {
    before = [switch.poles.a, switch.poles.b, switch.poles.c][Int(phase)] else switch.position
    var after = before
    for change in changes {
      if change.switch == switch.id and carries(change.phases, phase) {
        after = if change.action == :open { :open } else { :closed }
      }
    }

    wires.push(Wire { name: switch.id, from: switch.from, to: switch.to, before, after })
  }

  wires.filter(wire => {
    (wire.from == "grid" or is_carried(plan, wire.from, phase)) and is_carried(plan, wire.to, phase)
  })
}

fn worlds_of(wires: [Wire]) -> List<World> {
  var worlds: List<World> = [World { before: [], after: [] }]
  for wire in wires {
    guesses: List<Position> = if wire.before == :unknown { [:open, :closed] } else { [wire.before] }
    var extended = List<World>()
    for world in worlds {
      for real in guesses {
        var next = copy world
        if real == :closed { next.before.push(wire) }
        if wire.after == :closed or wire.after == :unknown and real == :closed {
          next.after.push(wire)
        }

        extended.push(next)
      }
    }

    worlds = extended
  }

  worlds
}

fn is_joined(wires: [Wire], from: Str, to: Str) -> Bool {
  var seen = Set<Text>(), count = 0
  seen.add(from)
  while count != seen.size {
    count = seen.size
    for wire in wires {
      if seen.has(wire.from) { seen.add(wire.to) }
      if seen.has(wire.to) { seen.add(wire.from) }
    }
  }

  seen.has(to)
}

// Returns each route from `from` to `to` that passes no point twice, and none of `passed`.
fn routes(wires: [Wire], from: Str, to: Str, passed: [Text] = []) -> List<List<Wire>> {
  if from == to { return [[]] }
  var found = List<List<Wire>>()
  for wire in wires.filter(wire => wire.from == from or wire.to == from) {
    next = if wire.from == from { wire.to } else { wire.from }
    if passed.has(next) { continue }
    for rest in routes(wires, next, to, passed + [copy from]) { found.push([wire] + rest) }
  }

  found
}

// Whether the changes cut a route that could be feeding the section, and leave it no sure one.
fn is_route_cut(wires: [Wire], section: Str) -> Bool {
  not is_joined(wires.filter(wire => wire.after == :closed), "grid", section)
    and routes(wires.filter(wire => wire.before != :open), "grid", section)
      .any(route => route.any(wire => wire.after == :open))
}

fn expected_feed(plan: Snapshot, states: [List<Wire>], section: Str) -> Feed {
  fed = states.count(wires => is_joined(wires, "grid", section))
  var feed = Feed {
    supply: if fed == states.size {
      "live"
    } else if fed > 0 {
      "uncertain"
    } else {
      "disconnected"
    },
    sources: [],
    possible_sources: [],
  }

  for source in plan.sources {
    fed_by_it = states.count(wires => {
      is_joined(
        wires.filter(wire => wire.from != "grid" or wire.name == source.id),
        "grid",
        section,
      )
    })

    if fed_by_it == states.size {
      feed.sources.push(source.id)
    } else if fed_by_it > 0 {
      feed.possible_sources.push(source.id)
    }
  }

  feed
}

// How many wires would have to be cut to leave no loop.
fn loop_count(wires: [Wire]) -> Int {
  var count = 0
  for i, wire in wires { count += Int(is_joined(wires[..i], wire.from, wire.to)) }
  count
}

fn added_loop_count(wires: [Wire]) -> Int {
  loop_count(wires) - loop_count(wires.filter(wire => wire.before == wire.after))
}

// The fewest wires that lead from one point to the other.
fn distance(wires: [Wire], from: Str, to: Str) -> Int? {
  var seen = Set<Text>()
  seen.add(from)
  for steps in 0..=wires.size {
    if seen.has(to) { return steps }
    for wire in wires.filter(wire => seen.has(wire.from) or seen.has(wire.to)) {
      seen.add(wire.from)
      seen.add(wire.to)
    }
  }

  none
}

// The loop's names have to lie along a shortest route between the ends of `closed`, in order.
fn check_route(made: Loop, closed: Wire, usable: [Wire]) {
  listed = usable.filter(wire => {
    wire.name == ""
      or (if wire.from == "grid" { made.sources } else { made.switches }).has(wire.name)
  })

  length = distance(usable, closed.from, closed.to) else panic("the loop's ends aren't joined")
  expect distance(listed, closed.from, closed.to) == length
  for names in [made.sources, made.switches] {
    var last_place = -1
    for name in names {
      wire = listed.first_where(wire => wire.name == name) else panic("{name} can't conduct")
      place = [wire.from, wire.to].filter_map(end => distance(listed, closed.from, end)).min()
      rest = [wire.from, wire.to].filter_map(end => distance(listed, end, closed.to)).min()
      expect place is some(at) and at > last_place and rest == length - at - 1
      last_place = place else panic("{name} is nowhere near the loop")
    }
  }
}

// `loops` are those on this phase that aren't called temporary.
fn check_lasting_loops(loops: [Loop], changes: [ChangeRequest], wires: [Wire], phase: Phase) {
  expect loops.size == added_loop_count(wires.filter(wire => wire.after != :open))
  expect loops.count(made => made.is_certain)
    == added_loop_count(wires.filter(wire => wire.after == :closed))
  moved = changes.filter(change => carries(change.phases, phase)).map(change => copy change.switch)
  for made in loops {
    closed = wires.first_where(wire => wire.name == made.closed_by) else panic("no such switch")
    expect closed.before != :closed and closed.after == :closed
    expect loops.count(other => other.closed_by == made.closed_by) == 1

    // A loop is listed under the last of its switches that the request closes.
    turn = moved.find_where(name => name == made.closed_by) else panic("it wasn't moved")
    check_route(made, closed, wires.filter(wire => {
      is_closed_later = wire.before != :closed and moved[turn..].any(name => name == wire.name)
      not is_closed_later
        and (wire.after == :closed or wire.after == :unknown and not made.is_certain)
    }))
  }
}

// Whether `change` closes this wire, which isn't known to be closed already.
fn closes(change: ChangeRequest, wire: Wire, phase: Phase) -> Bool {
  change.switch == wire.name
    and change.action == :close
    and carries(change.phases, phase)
    and wire.before != :closed
}

// Steps through the changes, and looks again at each closing that makes no lasting loop.
fn check_loops(reply: Reply, plan: Snapshot, changes: [ChangeRequest], phase: Phase) {
  loops = reply.loops.filter(made => made.phases.contains(letter(phase)))
  lasting = loops.filter(made => made.is_temporary is none)
  wires = wires_on(plan, changes, phase)
  check_lasting_loops(lasting, changes, wires, phase)

  var temporary_count = 0
  for place, change in changes {
    closed = wires.first_where(wire => closes(change, wire, phase)) else continue
    if lasting.any(made => made.closed_by == closed.name) { continue }
    possible = wires_on(plan, changes[..place], phase).filter(wire => {
      wire.after != :open and not changes[place..].any(later => closes(later, wire, phase))
    })

    if not is_joined(possible, closed.from, closed.to) { continue }
    temporary_count += 1
    made = loops.first_where(made => made.closed_by == closed.name) else panic("a loop is missing")
    sure = possible.filter(wire => wire.after == :closed)
    expect made.is_temporary == true and made.is_certain == is_joined(sure, closed.from, closed.to)
    check_route(made, closed, if made.is_certain { sure } else { possible })

    // It's gone once all of the changes are made.
    expect wires.any(wire => wire.after == :open and made.switches.has(wire.name))
  }

  expect loops.size == lasting.size + temporary_count
}

// Each entry is in the place of its first phase, and a phase's loops are in the request's order.
fn check_listed_once(changes: [ChangeRequest], loops: [Loop]) {
  var places = List<(Int, Int)>()
  for i, made in loops {
    expect loops[..i].all(other => Loop { ..other, phases: made.phases } != made)
    phases = Phase.all.filter(phase => made.phases.contains(letter(phase)))
    expect made.phases == phases.map(letter).join("")
    first = phases.first() else panic("a loop has no phase")
    place = changes.find_where(it => it.switch == made.closed_by and carries(it.phases, first))
    places.push((Int(first), place else panic("it wasn't moved")))
  }

  expect places.is_sorted()
}

// A phase that a customer takes at a section.
data Tap { customer: Text, section: Text, phase: Phase }

fn customer_count(taps: Set<Tap>) -> Int { Set.of(taps.map(tap => copy tap.customer)).size }

// Apart from its page, the reply has to be the `usual` one.
fn page_for(
  network: Network,
  request: Request,
  usual: Reply,
  limit: Int,
  only: Text?,
  after: Text?,
) -> Page {
  asked = json.object().put("limit", limit).put("only", only).put("after", after).finish()
  reply = ask(network, request_json(request, `,"list":` + asked))
  expect Reply { ..reply, list: none } == usual
  reply.list else panic("the reply has no list")
}

// Follows the pages to the end, and returns the customers on them all.
fn whole_list(
  network: Network,
  request: Request,
  usual: Reply,
  limit: Int,
  only: Text? = none,
  after: Text? = none,
) -> List<Entry> {
  var entries = List<Entry>(), total: Int? = none
  loop {
    last = entries.last().map(entry => copy entry.id) else after
    page = page_for(network, request, usual, limit, only, last)
    entries += page.customers
    expect total is none or total == entries.size + page.remaining
    total = entries.size + page.remaining
    expect page.customers.size == min(limit, page.customers.size + page.remaining)
    if page.remaining == 0 { return entries }
  }
}

// Returns the taps that one field of the entries' sections gives.
fn taps_in(entries: [Entry], field: fn(Site) -> Text?) -> Set<Tap> {
  var taps = Set<Tap>()
  for entry in entries {
    for site in entry.sections {
      written = field(site) else continue
      phases = Phase.all.filter(phase => written.contains(letter(phase)))
      expect not phases.is_empty() and written == phases.map(letter).join("")
      for phase in phases {
        taps.add(Tap { customer: entry.id, section: site.section, phase })
      }
    }
  }

  taps
}

// No customer here has over ten sections, so they're all given.
fn check_entries(entries: [Entry], counts: Counts) {
  expect entries.count(entry => entry.risk == "will_lose") == counts.will_lose
  expect entries.count(entry => entry.risk == "may_lose") == counts.may_lose
  for i, entry in entries {
    expect entry.is_critical is none and (i == 0 or entries[i - 1].id < entry.id)
    sites = entry.sections
    expect not sites.is_empty() and Set.of(sites.map(site => copy site.section)).size == sites.size
    expect sites.all(site => site.will_lose is not none or site.may_lose is not none)
    expect sites.map(site => (site.will_lose is none, copy site.section)).is_sorted()
    expect (entry.risk == "will_lose") == sites.any(site => site.will_lose is not none)
  }
}

// Marks some of the plan's rows. `usual` and `unmarked` are its reply and its list with no marks.
fn check_marks(
  edit rng: random.Rng,
  take plan: Snapshot,
  request: Request,
  usual: Reply,
  unmarked: [Entry],
) {
  var critical = Set<Text>()
  share = 1 + rng.below(4)
  for edit row in plan.customers {
    if rng.below(6) < share {
      row.is_critical = true
      critical.add(row.id)
    } else if rng.below(2) == 0 {
      row.is_critical = false
    }
  }

  network = load(plan)
  expect ask(network, request_json(request)) == usual

  first = unmarked.filter(entry => critical.has(entry.id))
  entries = first.map(entry => Entry { ..entry, is_critical: true })
    + unmarked.filter(entry => not critical.has(entry.id))
  expect whole_list(network, request, usual, limit: 1 + rng.below(4)) == entries

  only = ["will_lose", "may_lose"][rng.below(2)]
  var after = "c{rng.below(8)}{["", "x"][rng.below(2)]}"
  limit = 1 + rng.below(4)
  wanted = entries.filter(entry => entry.risk == only)

  // Only the first page goes by a made-up name, since the rest follow a real id.
  if not plan.customers.any(row => row.id == after) {
    later = wanted.filter(entry => entry.id > after)
    page = page_for(network, request, usual, limit, only, after)
    expect page.customers == later.first_items(limit)
    expect page.remaining == later.size - page.customers.size
    last = page.customers.last() else return
    after = last.id
  }

  place = (not critical.has(after), after[..])
  expect whole_list(network, request, usual, limit, only, after)
    == wanted.filter(entry => (entry.is_critical is none, entry.id[..]) > place)
}

fn check(edit rng: random.Rng, plan: Snapshot, request: Request) {
  network = load(plan)
  reply = ask(network, request_json(request))
  expect reply.list is none
  expect reply.reply_to == request.id and reply.section == request.section
  expect reply.snapshot == plan.name
  check_listed_once(request.changes, reply.loops)

  var will_lose = Set<Tap>(), could_lose = Set<Tap>(), has_route_cut = Set<Tap>()
  expect reply.phases.map(given => given.phase)
    == Phase.all.filter(phase => is_carried(plan, request.section, phase)).map(letter)
  for phase in Phase.all {
    wires = wires_on(plan, request.changes, phase)
    worlds = worlds_of(wires)
    if reply.phases.first_where(given => given.phase == letter(phase)) is some(given) {
      expect given.before
        == expected_feed(plan, worlds.map(world => copy world.before), request.section)
      expect given.after
        == expected_feed(plan, worlds.map(world => copy world.after), request.section)
    }

    check_loops(reply, plan, request.changes, phase)
    for customer in plan.customers.filter(customer => customer.phases.has(phase)) {
      losses = worlds.count(world => {
        is_joined(world.before, "grid", customer.section)
          and not is_joined(world.after, "grid", customer.section)
      })

      tap = Tap { customer: customer.id, section: customer.section, phase }
      if losses == worlds.size { will_lose.add(tap) }
      if losses > 0 { could_lose.add(tap) }
      if is_route_cut(wires, customer.section) { has_route_cut.add(tap) }
    }
  }

  expect reply.customers.will_lose == customer_count(will_lose)
  expect reply.customers.may_lose == reply.customers.affected - customer_count(will_lose)

  // Those two only differ by customers who have a second route, besides the one that's cut.
  expect customer_count(could_lose) <= reply.customers.affected <= customer_count(has_route_cut)

  entries = whole_list(network, request, reply, limit: 1 + rng.below(4))
  check_entries(entries, reply.customers)
  sure = taps_in(entries, site => site.will_lose)
  unsure = taps_in(entries, site => site.may_lose)
  expect sure == will_lose and not sure.has_any(unsure)
  expect sure.union(unsure).has_all(could_lose) and has_route_cut.has_all(unsure)

  only = ["will_lose", "may_lose"][rng.below(2)]
  after = "c{rng.below(8)}{["", "x"][rng.below(2)]}"
  expect whole_list(network, request, reply, 1 + rng.below(4), only, after)
    == entries.filter(entry => entry.risk == only and entry.id > after)

  check_marks(edit rng, plan, request, reply, entries)
}

const section_count = 6

// One or more of these phases.
fn some_phases(edit rng: random.Rng, among: Phases) -> Phases {
  loop {
    bits = rng.below(8)
    phases = Phases {
      a: among.a and (bits & 1) != 0,
      b: among.b and (bits & 2) != 0,
      c: among.c and (bits & 4) != 0,
    }

    if phases != Phases {} { return phases }
  }
}

fn maybe_phases(edit rng: random.Rng, among: Phases) -> Phases? {
  if rng.below(4) == 0 { some_phases(edit rng, among) } else { none }
}

fn some_position(edit rng: random.Rng) -> Position {
  [Position.open, :closed, :closed, :unknown][rng.below(4)]
}

fn maybe_position(edit rng: random.Rng, has_pole: Bool) -> Position? {
  if has_pole and rng.below(4) == 0 { some_position(edit rng) } else { none }
}

fn phases_between(plan: Snapshot, from: Str, to: Str) -> Phases {
  [a, b, c] = Phase.all.map(phase => is_carried(plan, from, phase) and is_carried(plan, to, phase))
    else panic("there are three phases")
  Phases { a, b, c }
}

fn add_some_link(edit rng: random.Rng, edit plan: Snapshot, id: Name, from: Name, to: Name) {
  shared = phases_between(plan, from, to)
  if shared == Phases {} { return }
  phases = maybe_phases(edit rng, shared)
  has = phases else shared
  if rng.below(6) == 0 {
    if rng.below(2) == 0 { return plan.joints.push(Joint { from, to, phases }) }
    for phase in has.list() {
      plan.joints.push(Joint { from, to, phases: Phases.read(letter(phase)) })
    }

    return
  }

  poles = Poles {
    a: maybe_position(edit rng, has.a),
    b: maybe_position(edit rng, has.b),
    c: maybe_position(edit rng, has.c),
  }

  plan.switches.push(Switch { id, from, to, position: some_position(edit rng), phases, poles })
}

// The first links make a tree, so that most sections can be fed, and any more make rings.
fn some_plan(edit rng: random.Rng) -> Snapshot {
  var plan = Snapshot { name: "model", sections: [], sources: [], switches: [], customers: [] }
  for i in 0..section_count {
    phases = maybe_phases(edit rng, all_phases) else all_phases
    plan.sections.push(Section { id: "n{i}", phases })
  }

  for i in 0..1 + rng.below(3) {
    section = plan.sections[rng.below(section_count)]
    phases = maybe_phases(edit rng, section.phases)
    plan.sources.push(Source { id: "g{i}", section: section.id, phases })
  }

  for i in 1..section_count + rng.below(4) {
    from = if i < section_count { i } else { 1 + rng.below(section_count - 1) }
    ends: [Name; 2] = ["n{from}", "n{rng.below(from)}"]
    first = rng.below(2)
    add_some_link(edit rng, edit plan, "s{i}", ends[first], ends[1 - first])
  }

  for _ in 0..10 {
    section = plan.sections[rng.below(section_count)]
    phases = some_phases(edit rng, section.phases)
    plan.customers.push(Customer { id: "c{rng.below(8)}", section: section.id, phases })
  }

  rng.shuffle(edit plan.sections)
  plan
}

// A switch's poles may be moved by one change, or by as many as three.
fn some_request(edit rng: random.Rng, plan: Snapshot) -> Request {
  var changes = List<ChangeRequest>()
  for switch in plan.switches {
    if rng.below(3) != 0 { continue }
    if rng.below(2) == 0 {
      changes.push(ChangeRequest { switch: switch.id, action: Action.all[rng.below(2)] })
      continue
    }

    var left = switch.phases else phases_between(plan, switch.from, switch.to)
    while left != Phases {} {
      phases = some_phases(edit rng, left)
      changes.push(ChangeRequest { switch: switch.id, action: Action.all[rng.below(2)], phases })
      if rng.below(3) == 0 { break }
      left = Phases {
        a: left.a and not phases.a,
        b: left.b and not phases.b,
        c: left.c and not phases.c,
      }
    }
  }

  rng.shuffle(edit changes)
  Request { id: "1", section: "n{rng.below(section_count)}", changes }
}

test "replies agree with a model that tries every state of the unknown switches" {
  set_time_limit(120s)
  for seed in 0..3000 {
    var rng = random.new(seed)
    plan = some_plan(edit rng)
    request = some_request(edit rng, plan)
    check(edit rng, plan, request)
  }
}
