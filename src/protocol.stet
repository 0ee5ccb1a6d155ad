// Turns one request's datagram into its reply. Both are JSON, as README.md describes.
part protocol_terms

import json { Json }
import ./counts { Counts }
import ./listing { Page }
import ./loops { NewLoop, are_listed_once }
import ./network { Network }
import ./question { Question, Reason, Request }
import ./snapshot { Name }
import ./sources { Feed }
import ./study { Answer, PhaseAnswer }

// The most that one UDP datagram holds over IPv4.
pub const max_datagram_size = 65_507

data Envelope is Json { id: Name }

data Reply is Json {
  reply_to: Name,
  snapshot: Text,
  section: Name,
  phases: List<PhaseAnswer>,
  loops: List<NewLoop>,
  customers: Counts,
  lists_cut_to: Size? = none,
  list: Page? = none,
}

data ErrorReply is Json { reply_to: Name, error: Reason, detail: Text }

// Returns none if the datagram isn't a request. No reply has an `id`, so two servers can't be made
// to answer each other forever.
pub fn request_id(datagram: [u8]) -> Name? {
  json.decode<Envelope>(datagram).id catch _ { none }
}

// Even the largest reply has room for this many in each of a phase's lists.
const min_sources_kept = 4

fn cut_sources(edit feed: Feed, size: Size) {
  kept = max(size, min_sources_kept)
  feed.sources.truncate(kept)
  feed.possible_sources.truncate(kept)
}

fn Reply.cut_lists(edit self, size: Size) {
  claim @lists_cut_to == size and is_sent_as(old self, self) and @list == old @list

  @lists_cut_to = size
  for edit given in @phases {
    cut_sources(edit given.before, size)
    cut_sources(edit given.after, size)
  }

  for edit made in @loops {
    made.sources.truncate(size)
    made.switches.truncate(size)
  }
}

fn reply_is_too_large() -> never { panic("the limits on names and changes make a reply fit") }

const half_datagram_size = max_datagram_size / 2

// Whether this reply, which has no page yet, fits in a datagram with all of `page`, or else leaves
// half of the datagram for it.
fn Reply.has_room_for(self, page: Page?) -> Bool {
  size = json.encode(self).size
  size <= half_datagram_size
    or size <= max_datagram_size
      and json.encode(Reply { ..self, list: page }).size <= max_datagram_size
}

// Shortens the lists of names until there's room for `page`, or they can't be cut further. It keeps
// each phase's supply and first sources, each loop and the counts.
fn Reply.cut_to_fit(edit self, page: Page?) {
  proved require @lists_cut_to is none, @list is none
  claim is_sent_as(old self, self) and @list is none
  claim @lists_cut_to == 0 or @has_room_for(page)

  for size in [256, 64, 16, 4, 0] {
    invariant is_sent_as(old self, self) and @list is none

    if @has_room_for(page) { return }
    @cut_lists(size)
  }
}

// The other lists are cut for a whole datagram, whatever `room` is. The page then has its first
// customer, and as many more as fit in `room` bytes.
fn Reply.encoded_to_fit(take self, room: Size = max_datagram_size) -> Text {
  proved require @lists_cut_to is none
  proved require room <= max_datagram_size
  proved require if @list is some(page) { page.customers.size + page.remaining <= Size.largest() }
  claim never panics except [reply_is_too_large]
  claim result.size <= max_datagram_size
  claim any sent: Reply {
    result == json.encode(sent)
      and is_sent_as(self, sent)
      and (result.size <= room or listed_count(sent) <= 1)
      and if @list is some(page) and listed_count(sent) < page.customers.size {
        json.encode(Reply { ..sent, list: page.shortened(listed_count(sent) + 1) }).size > room
          and (room < max_datagram_size
            or json.encode(Reply { ..sent, list: none }).size <= half_datagram_size
            or sent.lists_cut_to == 0)
      }
  }

  var reply = self
  asked = reply.list.take()
  reply.cut_to_fit(asked)
  whole = json.encode(Reply { ..reply, list: asked })
  if whole.size <= room { return whole }

  reply.list = asked.map(page => page.shortened(1))
  var text = json.encode(reply)
  if text.size > max_datagram_size { reply_is_too_large() }
  page = asked else return text

  // A customer adds more bytes than `remaining` loses digits, so a longer page is always larger.
  var kept: Size = 1, too_many = page.customers.size + 1
  spec cut = reply
  while too_many - kept > 1 {
    invariant 1 <= kept <= too_many <= page.customers.size + 1
      and (kept < too_many or page.customers.size == 0)
    invariant text == json.encode(Reply { ..cut, list: page.shortened(kept) })
    invariant text.size <= (if kept == 1 { max_datagram_size } else { room })
    invariant if too_many <= page.customers.size {
      json.encode(Reply { ..cut, list: page.shortened(too_many) }).size > room
    }

    count = kept + (too_many - kept) / 2
    reply.list = page.shortened(count)
    longer = json.encode(reply)
    if longer.size <= room {
      kept = count
      text = longer
    } else {
      too_many = count
    }
  }

  text
}

fn error_reply(id: Name, error: Reason, detail: Str) -> Text {
  json.encode(ErrorReply { reply_to: id, error, detail: detail.first_bytes(200) })
}

pub fn busy_reply(id: Name) -> Text {
  claim any sent: ErrorReply {
    json.spells(result, sent) and sent.reply_to == id and sent.error == :busy
  }

  error_reply(id, :busy, "ask again later")
}

// `is_remote` says that the datagram came from another machine, whose pages may have to be shorter.
pub fn respond(network: Network, id: Name, datagram: [u8], is_remote: Bool = false) -> Text
    uses nothing {
  // That the shortest form of a reply fits in a datagram is only tested.
  claim never panics except [reply_is_too_large]

  // A request that can be looked up is sent its answer, and any other is refused as a whole. If the
  // datagram's size shortens a page, the rest takes at most half of it, or can't be cut further.
  claim if json.decode_strict<Request>(datagram) returns request
      and Question.new(network, request) returns question {
    answer = study.answer(network, question)
    any sent: Reply {
      result == json.encode(sent)
        and is_reply_for(network, id, request, answer, sent)
        and (not is_remote or result.size <= 3 * datagram.size or listed_count(sent) <= 1)
        and (if is_short_page(request, sent) and (not is_remote or datagram.size >= 21_836) {
          2 * json.encode(Reply { ..sent, list: none }).size <= 65_507 or sent.lists_cut_to == 0
        })
        and if sent.lists_cut_to is none { are_listed_once(sent.loops) }
    }
  } else {
    any sent: ErrorReply { json.spells(result, sent) and sent.reply_to == id }
  }

  // A misspelled field is refused, since skipping it would answer a different question.
  request = json.decode_strict<Request>(datagram) catch e {
    return error_reply(id, :bad_request, "{e}")
  }

  question = Question.new(network, request) catch refusal {
    return error_reply(id, refusal.reason, refusal.detail)
  }

  answer = study.answer(network, question)
  reply = Reply {
    reply_to: id,
    snapshot: network.name,
    section: request.section,
    phases: answer.phases,
    loops: answer.loops,
    customers: answer.customers,
    list: request.list.map(asked => listing.page(network, answer.losses, asked)),
  }

  reply.encoded_to_fit(room_for(datagram.size, is_remote))
}

// A sender's address can be forged, so a server whose replies are much larger than its requests can
// be used to flood someone else.
pub const max_growth = 3

fn room_for(request_size: Size, is_remote: Bool) -> Size {
  if is_remote { min(max_growth * request_size, max_datagram_size) } else { max_datagram_size }
}

// README.md tells displays to pad this far for a list, so that its pages are full from anywhere.
pub proof fn full_padding_is_enough(network: Network, id: Name, datagram: [u8]) {
  require datagram.size >= 21_836
  claim if respond(network, id, datagram, true) returns remote
      and respond(network, id, datagram, false) returns local {
    remote == local
  }
}

data PaddingReply is Json { reply_to: Name, error: Text = "needs_padding", min_size: Int }

// Returns what may be sent to another machine for a request of this size. That's the reply if it's
// small enough, and otherwise a note of how large the request has to be.
pub fn limit_growth(take reply: Text, id: Name, request_size: Size) -> Text? {
  claim if result is some(text) { text.size <= max_growth * request_size }
  claim if reply.size <= max_growth * request_size { result == reply }
  claim if result is some(text) and text != reply {
    any note: PaddingReply {
      json.spells(text, note) and note.reply_to == id and max_growth * note.min_size >= reply.size
    }
  }

  if reply.size <= max_growth * request_size { return reply }
  note = json.encode(PaddingReply { reply_to: id, min_size: reply.size.ceil_div(max_growth) })
  if note.size <= max_growth * request_size { note } else { none }
}
