// Fits a reply into a datagram, first by cutting its lists of names and then by shortening its
// page.
part fitting_terms

import json { Json }
import ./counts { Counts }
import ./listing { Page }
import ./loops { NewLoop }
import ./snapshot { Name }
import ./sources { Feed }
import ./study { PhaseAnswer }

// The most that one UDP datagram holds over IPv4.
pub const max_datagram_size = 65_507

pub data Reply is Json {
  reply_to: Name,
  snapshot: Text,
  section: Name,
  phases: List<PhaseAnswer>,
  loops: List<NewLoop>,
  customers: Counts,
  lists_cut_to: Size? = none,
  list: Page? = none,
}

// Even the largest reply has room for this many in each of a phase's lists.
const min_sources_kept = 4

fn cut_sources(edit feed: Feed, size: Size) {
  kept = max(size, min_sources_kept)
  feed.sources.truncate(kept)
  feed.possible_sources.truncate(kept)
}

fn Reply.cut_lists(edit self, size: Size) {
  claim @lists_cut_to == size and is_sent_as(old self, self) and @list == old @list

  @lists_cut_to = size
  for edit given in @phases {
    cut_sources(edit given.before, size)
    cut_sources(edit given.after, size)
  }

  for edit made in @loops {
    made.sources.truncate(size)
    made.switches.truncate(size)
  }
}

pub fn reply_is_too_large() -> never { panic("the limits on names and changes make a reply fit") }

const half_datagram_size = max_datagram_size / 2

// Whether this reply, which has no page yet, fits in a datagram with all of `page`, or else leaves
// half of the datagram for it.
fn Reply.has_room_for(self, page: Page?) -> Bool {
  size = json.encode(self).size
  size <= half_datagram_size
    or size <= max_datagram_size
      and json.encode(Reply { ..self, list: page }).size <= max_datagram_size
}

// Shortens the lists of names until there's room for `page`, or they can't be cut further. It keeps
// each phase's supply and first sources, each loop and the counts.
fn Reply.cut_to_fit(edit self, page: Page?) {
  proved require @lists_cut_to is none, @list is none
  claim is_sent_as(old self, self) and @list is none
  claim @lists_cut_to == 0 or @has_room_for(page)

  for size in [256, 64, 16, 4, 0] {
    invariant is_sent_as(old self, self) and @list is none

    if @has_room_for(page) { return }
    @cut_lists(size)
  }
}

// The other lists are cut for a whole datagram, whatever `room` is. The page then has its first
// customer, and as many more as fit in `room` bytes.
pub fn Reply.encoded_to_fit(take self, room: Size = max_datagram_size) -> Text {
  proved require @lists_cut_to is none
  proved require room <= max_datagram_size
  proved require if @list is some(page) { page.customers.size + page.remaining <= Size.largest() }
  claim never panics except [reply_is_too_large]
  claim result.size <= max_datagram_size
  claim any sent: Reply {
    result == json.encode(sent)
      and is_sent_as(self, sent)
      and (result.size <= room or listed_count(sent) <= 1)
      and if @list is some(page) and listed_count(sent) < page.customers.size {
        json.encode(Reply { ..sent, list: page.shortened(listed_count(sent) + 1) }).size > room
          and (room < max_datagram_size
            or json.encode(Reply { ..sent, list: none }).size <= half_datagram_size
            or sent.lists_cut_to == 0)
      }
  }

  var reply = self
  asked = reply.list.take()
  reply.cut_to_fit(asked)
  whole = json.encode(Reply { ..reply, list: asked })
  if whole.size <= room { return whole }

  reply.list = asked.map(page => page.shortened(1))
  var text = json.encode(reply)
  if text.size > max_datagram_size { reply_is_too_large() }
  page = asked else return text

  // A customer adds more bytes than `remaining` loses digits, so a longer page is always larger.
  var kept: Size = 1, too_many = page.customers.size + 1
  spec cut = reply
  while too_many - kept > 1 {
    invariant 1 <= kept <= too_many <= page.customers.size + 1
      and (kept < too_many or page.customers.size == 0)
    invariant text == json.encode(Reply { ..cut, list: page.shortened(kept) })
    invariant text.size <= (if kept == 1 { max_datagram_size } else { room })
    invariant if too_many <= page.customers.size {
      json.encode(Reply { ..cut, list: page.shortened(too_many) }).size > room
    }

    count = kept + (too_many - kept) / 2
    reply.list = page.shortened(count)
    longer = json.encode(reply)
    if longer.size <= room {
      kept = count
      text = longer
    } else {
      too_many = count
    }
  }

  text
}
