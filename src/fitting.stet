// Fits a reply into a datagram, by cutting its lists of names and then shortening its page.
part fitting_terms

import json { Json }
import ./counts { Counts }
import ./listing { Page }
import ./loops { NewLoop }
import ./snapshot { Name }
import ./sources { Feed }
import ./study { PhaseAnswer }

// The most that one UDP datagram holds over IPv4.
pub const max_datagram_size = 65_507

pub data Reply is Json {
  reply_to: Name,
  snapshot: Text,
  section: Name,
  phases: List<PhaseAnswer>,
  loops: List<NewLoop>,
  customers: Counts,
  lists_cut_to: Size? = none,
  list: Page? = none,
}

// A reply as it's sent. Claims can read the reply that `text` was written from.
pub data Encoded { text: Text, reply: ProofOnly<Reply> }

fn Reply.encoded(self) -> Encoded { Encoded { text: json.encode(self), reply: proof_only(self) } }

pub fn reply_is_too_large() -> never { panic("the limits on names and changes make a reply fit") }

// Adds `page`, if there is one, to a reply that has none yet. The names are cut for a whole
// datagram, whatever `room` is. The page then has its first customer, and as many more as fit in
// `room` bytes.
pub fn Reply.fitted(take self, page: Page? = none, room: Size = max_datagram_size) -> Encoded {
  proved require @lists_cut_to is none, @list is none, room <= max_datagram_size
  proved require if page is some(whole) { whole.customers.size + whole.remaining <= Size.largest() }
  claim never panics except [reply_is_too_large]
  claim result.text == json.encode(result.reply)
  claim result.text.size <= max_datagram_size
  claim is_sent_as(Reply { ..self, list: page }, result.reply)
  claim result.text.size <= room or listed_count(result.reply) <= 1
  claim if page is some(whole) { has_all_that_fit(whole, room, result.reply) }

  // If it's the datagram that shortens a page, the rest of the reply has made way for it.
  claim if page is some(whole) and listed_count(result.reply) < whole.customers.size {
    room < max_datagram_size or gives_way_to_page(result.reply)
  }

  var reply = self
  reply.cut_to_fit(page)
  var sent = Reply { ..reply, list: page }.encoded()
  if sent.text.size > room and page is some(whole) { sent = reply.with_start_of(whole, room) }
  if sent.text.size > max_datagram_size { reply_is_too_large() }
  sent
}

// Shortens the lists of names for as long as that's needed and possible. It keeps each phase's
// supply and first sources, each loop and the counts.
fn Reply.cut_to_fit(edit self, page: Page?) {
  proved require @lists_cut_to is none, @list is none
  claim is_sent_as(old self, self) and @list is none
  claim @lists_cut_to == 0 or not @needs_cutting(page)

  for size in [256, 64, 16, 4, 0] {
    invariant is_sent_as(old self, self) and @list is none

    if not @needs_cutting(page) { return }
    @cut_lists(size)
  }
}

// Any reply is cut if it's too large by itself. One that's to have a page is also cut if it takes
// over half of the datagram, and the page wouldn't fit in the rest.
fn Reply.needs_cutting(self, page: Page?) -> Bool {
  size = json.encode(self).size
  if size > max_datagram_size { return true }

  page is not none
    and size > max_datagram_size / 2
    and json.encode(Reply { ..self, list: page }).size > max_datagram_size
}

// Even the largest reply has room for this many in each of a phase's lists.
const min_sources_kept = 4

fn cut_sources(edit feed: Feed, size: Size) {
  kept = max(size, min_sources_kept)
  feed.sources.truncate(kept)
  feed.possible_sources.truncate(kept)
}

fn Reply.cut_lists(edit self, size: Size) {
  claim @lists_cut_to == size and is_sent_as(old self, self) and @list == old @list

  @lists_cut_to = size
  for edit given in @phases {
    cut_sources(edit given.before, size)
    cut_sources(edit given.after, size)
  }

  for edit made in @loops {
    made.sources.truncate(size)
    made.switches.truncate(size)
  }
}

// Gives the reply the first customer of `page`, and as many more as fit in `room` bytes.
fn Reply.with_start_of(take self, page: Page, room: Size) -> Encoded {
  proved require page.customers.size + page.remaining <= Size.largest()
  claim never panics
  claim result.text == json.encode(result.reply)
  claim result.reply == Reply { ..self, list: result.reply.list }
  claim is_page_within(page, result.reply.list)
  claim result.text.size <= room or listed_count(result.reply) <= 1
  claim has_all_that_fit(page, room, result.reply)

  var reply = self
  reply.list = page.shortened(1)
  var best = reply.encoded()

  // A customer adds more bytes than `remaining` loses digits, so a longer page is always larger.
  var kept: Size = 1, too_many = page.customers.size + 1
  while too_many - kept > 1 {
    // `best` has `kept` customers, who fit unless there's just one, and `too_many` don't.
    invariant best.reply == Reply { ..old self, list: page.shortened(kept) }
    invariant kept == 1 or best.text.size <= room
    invariant too_many > page.customers.size or size_with_first(old self, page, too_many) > room

    count = kept + (too_many - kept) / 2
    reply.list = page.shortened(count)
    longer = reply.encoded()
    if longer.text.size <= room {
      kept = count
      best = longer
    } else {
      too_many = count
    }
  }

  best
}
