import random
import ./helpers { close, crowd_ids, crowded_town_json, feeders, network_from, open, reply_to }
import ./listing { Entry, Limit, ListRequest, SectionLoss }
import ./network { Network }
import ./phases { Phases }
import ./question { max_changes }
import ./snapshot { Customer, Section, Snapshot, Source, Switch }

// The text that's sent for a reply, which is given here with all of its page.
fn Reply.as_sent(self, room: Size = max_datagram_size) -> Text {
  Reply { ..self, list: none }.fitted(@list, room).text
}

// The longest that a name can be in JSON.
const long_name: Name = "\"".repeat(64)

// A reply with as many loops as there can be, and lists of `size` names.
fn large_reply(size: Size) -> Reply {
  names = List.filled(size, long_name)
  feed = Feed { supply: :disconnected, sources: names, possible_sources: names }
  made = NewLoop {
    closed_by: long_name,
    phases: Phases { a: true },
    is_certain: false,
    is_temporary: true,
    sources: [long_name, long_name],
    switches: names,
  }

  most = Size.max_items()
  Reply {
    reply_to: long_name,
    snapshot: long_name,
    section: long_name,
    phases: List.filled(3, PhaseAnswer { phase: :a, before: feed, after: feed }),
    loops: List.filled(3 * max_changes, made),
    customers: Counts { affected: most, will_lose: most, may_lose: most },
  }
}

test "the largest reply fits in a datagram, with every loop and count" {
  whole = large_reply(300)
  text = whole.as_sent()
  cut = json.decode<Reply>(text)
  expect text.size <= max_datagram_size and cut.lists_cut_to == 0
  expect cut.loops.size == whole.loops.size and cut.customers == whole.customers
}

test "a section's source is still named when the loops' names fill the datagram" {
  var reply = large_reply(4)
  feed = Feed { supply: :live, sources: ["north"], possible_sources: ["south"] }
  reply.phases = [PhaseAnswer { phase: :a, before: feed, after: feed }]
  expect json.decode<Reply>(reply.as_sent()).phases == reply.phases
}

test "lists are only cut if they have to be, and the reply says so" {
  var reply = large_reply(20)
  reply.loops.truncate(1)
  expect json.decode<Reply>(reply.as_sent()) == reply

  reply.loops[0].switches = List.filled(1000, long_name)
  cut = json.decode<Reply>(reply.as_sent())
  expect cut.lists_cut_to == 64 and cut.loops[0].switches.size == 64 and cut.phases == reply.phases
}

test "loops that differ only in names that are cut stay apart" {
  // T is across a long chain, whose last step has one switch for A and another for B and C.
  length = 1000
  var plan = Snapshot { name: "chain", sections: [], sources: [], switches: [], customers: [] }
  nodes = List<Name>.filled_by(length + 1, i => if i == 0 { "market" } else { "n{i}" })
  plan.sections = nodes.map(id => Section { id })
  plan.switches = List.filled_by(length, i => {
    Switch { id: i.zero_pad(64), from: nodes[i], to: nodes[i + 1], position: :closed }
  })

  plan.switches.push(Switch { ..plan.switches[length - 1], id: "BC", phases: Phases.read("BC") })
  plan.switches[length - 1].phases = Phases.read("A")
  plan.switches.push(Switch { id: "T", from: "market", to: nodes[length], position: :open })
  plan.sources.push(Source { id: "north", section: "market" })
  plan.customers.push(Customer { id: "flat", section: "market", phases: Phases { a: true } })

  reply = json.decode<Reply>(reply_to(Network.new(plan), [close("T")]))
  expect reply.loops.map(made => "{made.phases}") == ["A", "BC"]
  expect reply.lists_cut_to == 256 and reply.loops[0].switches == reply.loops[1].switches
}

fn page_in(reply: Reply) -> Page { reply.list else panic("the reply has no list") }

// The size of the reply if `next` were on its page too.
fn size_with(reply: Reply, next: Entry) -> Size {
  page = page_in(reply)
  longer = Page { customers: page.customers + [next], remaining: page.remaining - 1 }
  json.encode(Reply { ..reply, list: longer }).size
}

test "pages are shortened to fit a datagram, and together list everyone" {
  network = network_from(crowded_town_json())
  var ids = List<Text>(), asked = ListRequest { limit: 1000 }, earlier: Reply? = none
  loop {
    text = reply_to(network, [open("N2")], asked)
    reply = json.decode<Reply>(text)
    page = page_in(reply)
    expect text.size <= max_datagram_size and reply.lists_cut_to is none
    expect 0 < page.customers.size < 1000
    if earlier is some(full) {
      expect size_with(full, page.customers[0]) > max_datagram_size
    }

    for entry in page.customers { ids.push(entry.id) }
    expect page.remaining == 3003 - ids.size
    if page.remaining == 0 { break }
    asked.after = page.customers[page.customers.size - 1].id
    earlier = reply
  }

  expect ids == ["clinic", "crusher", "flat"] + crowd_ids()
}

// The feeders that `ask_with_ties` needs.
fn tied_feeders() -> Network {
  Network.new(feeders([0, 400] + List.filled_by(44, i => 100 + i), served: 400))
}

// Cuts off 1,995 customers, and closes ties that each make a loop of 798 other switches.
fn ask_with_ties(network: Network, tie_count: Size, list: ListRequest?) -> Reply {
  changes = [open("s400-1")] + List.filled_by(tie_count, i => close("t{100 + 2 * i}"))
  json.decode<Reply>(reply_to(network, changes, list, section: "n0-300"))
}

test "loops' names are cut further if they'd crowd the customers off a page" {
  network = tied_feeders()
  var asked = ListRequest { limit: 1000 }
  for (count, remaining) in [(510, 1485), (510, 975), (510, 465), (465, 0)] {
    reply = ask_with_ties(network, 22, asked)
    page = page_in(reply)
    expect page.customers.size == count and page.remaining == remaining
    expect reply.loops.size == 22 and reply.lists_cut_to == 64
    asked.after = page.customers[count - 1].id
  }

  reply = ask_with_ties(network, 22, ListRequest {})
  expect page_in(reply).customers.size == 100 and page_in(reply).remaining == 1895
  expect reply.lists_cut_to == 64
}

test "they aren't cut further for a page that fits, or if they leave it half of the datagram" {
  network = tied_feeders()
  for (tie_count, limit, count) in [(22, 5, 5), (10, 1000, 385)] {
    usual = ask_with_ties(network, tie_count, none)
    reply = ask_with_ties(network, tie_count, ListRequest { limit: Limit(limit) })
    expect usual.lists_cut_to == 256 and Reply { ..reply, list: none } == usual
    expect page_in(reply).customers.size == count and page_in(reply).remaining == 1995 - count
  }
}

// The largest that a customer can be in a list.
fn large_entry() -> Entry {
  loss = SectionLoss {
    section: long_name,
    will_lose: Phases.read("AB"),
    may_lose: Phases.read("C"),
  }

  Entry {
    id: long_name,
    is_critical: true,
    risk: :will_lose,
    sections: List.filled(10, loss),
    more_sections: Size.max_items(),
  }
}

test "the largest reply has room for a customer, and what's left after the cut is filled" {
  whole = large_reply(300)
  page = Page { customers: List.filled(1000, large_entry()), remaining: Size.max_items() }
  text = Reply { ..whole, list: page }.as_sent()
  sent = json.decode<Reply>(text)
  expect Reply { ..sent, list: none } == json.decode<Reply>(whole.as_sent())
  expect text.size <= max_datagram_size < size_with(sent, large_entry())

  kept = page_in(sent).customers
  expect kept.size > 1 and kept.all(entry => entry == large_entry())
  expect page_in(sent).remaining == Size.max_items() + 1000 - kept.size
}

// A reply that has just `spare` bytes of a datagram left, with this page.
fn nearly_full_reply(page: Page, spare: Int) -> Reply {
  var reply = Reply { ..large_reply(0), snapshot: "", list: page }
  reply.loops.truncate(1)
  reply.loops[0].switches = List.filled(400, long_name)
  reply.snapshot = "x".repeat(max_datagram_size - spare - json.encode(reply).size)
  reply
}

test "other lists are cut only if the page wouldn't fit, even an empty one" {
  page = Page { customers: List.filled(each(0, 1, 3), large_entry()), remaining: 0 }
  snug = nearly_full_reply(page, spare: 0)
  expect snug.as_sent() == json.encode(snug)

  sent = json.decode<Reply>(nearly_full_reply(page, spare: -1).as_sent())
  expect sent.lists_cut_to == 256 and sent.list == page
}

// A reply with this page, which takes `size` bytes without it once its lists are cut to 256.
fn reply_cut_to_size(page: Page, size: Int) -> Reply {
  var reply = Reply { ..large_reply(0), snapshot: "" }
  reply.loops.truncate(1)
  reply.loops[0].switches = List.filled(400, "s".repeat(64))
  var cut = copy reply
  cut.cut_lists(256)
  Reply { ..reply, snapshot: "x".repeat(size - json.encode(cut).size), list: page }
}

test "for a page that doesn't fit, the cutting stops at 32,753 bytes" {
  page = Page { customers: List.filled(1000, large_entry()), remaining: 0 }
  (size, cut_to) = each((32_753, 256), (32_754, 64))
  expect json.decode<Reply>(reply_cut_to_size(page, size).as_sent()).lists_cut_to == cut_to
}

test "a page that fits to the byte is whole, though its remaining has one digit less" {
  page = Page { customers: List.filled(20, large_entry()), remaining: 9 }
  var reply = Reply { ..large_reply(0), snapshot: "", loops: [], list: page }
  reply.snapshot = "x".repeat(max_datagram_size - json.encode(reply).size)
  expect reply.as_sent() == json.encode(reply)

  reply.snapshot += "x"
  expect reply.as_sent() == json.encode(Reply { ..reply, list: page.shortened(19) })
}

test "a small room shortens the page to one customer, and cuts no other list" {
  page = Page { customers: List.filled(3, large_entry()), remaining: 0 }
  whole = Reply { ..nearly_full_reply(page, spare: 0), list: page }
  expect whole.as_sent(room: 3600) == json.encode(Reply { ..whole, list: page.shortened(1) })
}

// The least cut that leaves room for the whole page or half of a datagram, or else the greatest.
fn expected_cut(whole: Reply) -> Reply {
  var forms: List<Reply> = [whole]
  for size in [256, 64, 16, 4, 0] {
    var cut = copy whole
    cut.cut_lists(size)
    forms.push(cut)
  }

  enough = forms.first_where(form => {
    json.encode(form).size <= 65_507 or json.encode(Reply { ..form, list: none }).size <= 32_753
  })

  enough else forms[5]
}

test "lists are cut just as far as a page needs, whatever the room, and the page is then filled" {
  var cuts = Set<Int>()
  for seed in 0..300 {
    var rng = random.new(seed)
    var whole = large_reply(rng.below(3))
    whole.loops.truncate(1 + rng.below([2, 8, 40, 192][rng.below(4)]))
    names = List<Name>.filled(rng.below(400), "s".repeat(1 + rng.below(64)))
    for edit made in whole.loops { made.switches = names }
    page = Page { customers: List.filled(1 + rng.below(40), large_entry()), remaining: 7 }
    whole.list = page

    room = [max_datagram_size, rng.below(max_datagram_size)][rng.below(2)]
    text = whole.as_sent(room)
    sent = json.decode<Reply>(text)
    count = page_in(sent).customers.size
    expect sent == Reply { ..expected_cut(whole), list: page.shortened(count) }
    expect text.size <= room or count == 1
    expect count == page.customers.size or size_with(sent, large_entry()) > room
    cuts.add(sent.lists_cut_to else -1)
  }

  expect cuts == Set.of([-1, 256, 64, 16, 4, 0])
}
