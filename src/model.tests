// Compares the replies on small random networks with those of the slow model in model/worlds.tests.
import json
import random
import ./model/drawing { some_plan, some_request }
import ./model/loop_checks { check_listed_once, check_loops }
import ./model/messages { Counts, Entry, Page, Reply, Site, ask, letter, load, request_json }
import ./model/worlds {
  Tap, customer_count, expected_feed, is_carried, is_joined, is_route_cut, wires_on, worlds_of,
}
import ./network { Network }
import ./phases { Phase }
import ./question { Request }
import ./snapshot { Snapshot }

// Apart from its page, the reply has to be the `usual` one.
fn page_for(
  network: Network,
  request: Request,
  usual: Reply,
  limit: Int,
  only: Text?,
  after: Text?,
) -> Page {
  asked = json.object().put("limit", limit).put("only", only).put("after", after).finish()
  reply = ask(network, request_json(request, `,"list":` + asked))
  expect Reply { ..reply, list: none } == usual
  reply.list else panic("the reply has no list")
}

// Follows the pages to the end, and returns the customers on them all.
fn whole_list(
  network: Network,
  request: Request,
  usual: Reply,
  limit: Int,
  only: Text? = none,
  after: Text? = none,
) -> List<Entry> {
  var entries = List<Entry>(), total: Int? = none
  loop {
    last = entries.last().map(entry => copy entry.id) else after
    page = page_for(network, request, usual, limit, only, last)
    entries += page.customers
    expect total is none or total == entries.size + page.remaining
    total = entries.size + page.remaining
    expect page.customers.size == min(limit, page.customers.size + page.remaining)
    if page.remaining == 0 { return entries }
  }
}

// Returns the taps that one field of the entries' sections gives.
fn taps_in(entries: [Entry], field: fn(Site) -> Text?) -> Set<Tap> {
  var taps = Set<Tap>()
  for entry in entries {
    for site in entry.sections {
      written = field(site) else continue
      phases = Phase.all.filter(phase => written.contains(letter(phase)))
      expect not phases.is_empty() and written == phases.map(letter).join("")
      for phase in phases {
        taps.add(Tap { customer: entry.id, section: site.section, phase })
      }
    }
  }

  taps
}

// No customer here has over ten sections, so they're all given.
fn check_entries(entries: [Entry], counts: Counts) {
  expect entries.count(entry => entry.risk == "will_lose") == counts.will_lose
  expect entries.count(entry => entry.risk == "may_lose") == counts.may_lose
  for i, entry in entries {
    expect entry.is_critical is none and (i == 0 or entries[i - 1].id < entry.id)
    sites = entry.sections
    expect not sites.is_empty() and Set.of(sites.map(site => copy site.section)).size == sites.size
    expect sites.all(site => site.will_lose is not none or site.may_lose is not none)
    expect sites.map(site => (site.will_lose is none, copy site.section)).is_sorted()
    expect (entry.risk == "will_lose") == sites.any(site => site.will_lose is not none)
  }
}

// Marks some of the plan's rows. `usual` and `unmarked` are its reply and its list with no marks.
fn check_marks(
  edit rng: random.Rng,
  take plan: Snapshot,
  request: Request,
  usual: Reply,
  unmarked: [Entry],
) {
  var critical = Set<Text>()
  share = 1 + rng.below(4)
  for edit row in plan.customers {
    if rng.below(6) < share {
      row.is_critical = true
      critical.add(row.id)
    } else if rng.below(2) == 0 {
      row.is_critical = false
    }
  }

  network = load(plan)
  expect ask(network, request_json(request)) == usual

  first = unmarked.filter(entry => critical.has(entry.id))
  entries = first.map(entry => Entry { ..entry, is_critical: true })
    + unmarked.filter(entry => not critical.has(entry.id))
  expect whole_list(network, request, usual, limit: 1 + rng.below(4)) == entries

  only = ["will_lose", "may_lose"][rng.below(2)]
  var after = "c{rng.below(8)}{["", "x"][rng.below(2)]}"
  limit = 1 + rng.below(4)
  wanted = entries.filter(entry => entry.risk == only)

  // Only the first page goes by a made-up name, since the rest follow a real id.
  if not plan.customers.any(row => row.id == after) {
    later = wanted.filter(entry => entry.id > after)
    page = page_for(network, request, usual, limit, only, after)
    expect page.customers == later.first_items(limit)
    expect page.remaining == later.size - page.customers.size
    last = page.customers.last() else return
    after = last.id
  }

  place = (not critical.has(after), after[..])
  expect whole_list(network, request, usual, limit, only, after)
    == wanted.filter(entry => (entry.is_critical is none, entry.id[..]) > place)
}

fn check(edit rng: random.Rng, plan: Snapshot, request: Request) {
  network = load(plan)
  reply = ask(network, request_json(request))
  expect reply.list is none
  expect reply.reply_to == request.id and reply.section == request.section
  expect reply.snapshot == plan.name
  check_listed_once(request.changes, reply.loops)

  var will_lose = Set<Tap>(), could_lose = Set<Tap>(), has_route_cut = Set<Tap>()
  expect reply.phases.map(given => given.phase)
    == Phase.all.filter(phase => is_carried(plan, request.section, phase)).map(letter)
  for phase in Phase.all {
    wires = wires_on(plan, request.changes, phase)
    worlds = worlds_of(wires)
    if reply.phases.first_where(given => given.phase == letter(phase)) is some(given) {
      expect given.before
        == expected_feed(plan, worlds.map(world => copy world.before), request.section)
      expect given.after
        == expected_feed(plan, worlds.map(world => copy world.after), request.section)
    }

    check_loops(reply, plan, request.changes, phase)
    for customer in plan.customers.filter(customer => customer.phases.has(phase)) {
      losses = worlds.count(world => {
        is_joined(world.before, "grid", customer.section)
          and not is_joined(world.after, "grid", customer.section)
      })

      tap = Tap { customer: customer.id, section: customer.section, phase }
      if losses == worlds.size { will_lose.add(tap) }
      if losses > 0 { could_lose.add(tap) }
      if is_route_cut(wires, customer.section) { has_route_cut.add(tap) }
    }
  }

  expect reply.customers.will_lose == customer_count(will_lose)
  expect reply.customers.may_lose == reply.customers.affected - customer_count(will_lose)

  // Those two only differ by customers who have a second route, besides the one that's cut.
  expect customer_count(could_lose) <= reply.customers.affected <= customer_count(has_route_cut)

  entries = whole_list(network, request, reply, limit: 1 + rng.below(4))
  check_entries(entries, reply.customers)
  sure = taps_in(entries, site => site.will_lose)
  unsure = taps_in(entries, site => site.may_lose)
  expect sure == will_lose and not sure.has_any(unsure)
  expect sure.union(unsure).has_all(could_lose) and has_route_cut.has_all(unsure)

  only = ["will_lose", "may_lose"][rng.below(2)]
  after = "c{rng.below(8)}{["", "x"][rng.below(2)]}"
  expect whole_list(network, request, reply, 1 + rng.below(4), only, after)
    == entries.filter(entry => entry.risk == only and entry.id > after)

  check_marks(edit rng, plan, request, reply, entries)
}

test "replies agree with a model that tries every state of the unknown switches" {
  set_time_limit(120s)
  for seed in 0..3000 {
    var rng = random.new(seed)
    plan = some_plan(edit rng)
    request = some_request(edit rng, plan)
    check(edit rng, plan, request)
  }
}
