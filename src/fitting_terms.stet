// The terms in which fitting.stet's claims say what may be left out of a reply.
part of fitting

// Whether `sent` is all of `names`, or as many of the first ones as `limit` allows.
spec fn are_names_within(limit: Size?, names: [Name], sent: [Name]) -> Bool {
  sent == names[..min(names.size, limit else names.size)]
}

// However much is cut, a phase that has sources never seems to have none.
spec fn names_a_source(feed: Feed, sent: Feed) -> Bool {
  (sent.sources.size == 0) == (feed.sources.size == 0)
    and (sent.possible_sources.size == 0) == (feed.possible_sources.size == 0)
}

spec fn is_feed_within(limit: Size?, feed: Feed, sent: Feed) -> Bool {
  kept = if limit is some(size) { Size(max(size, 4)) } else { none }
  sent.supply == feed.supply
    and names_a_source(feed, sent)
    and are_names_within(kept, feed.sources, sent.sources)
    and are_names_within(kept, feed.possible_sources, sent.possible_sources)
}

spec fn is_phase_within(limit: Size?, given: PhaseAnswer, sent: PhaseAnswer) -> Bool {
  sent.phase == given.phase
    and is_feed_within(limit, given.before, sent.before)
    and is_feed_within(limit, given.after, sent.after)
}

spec fn is_loop_within(limit: Size?, made: NewLoop, sent: NewLoop) -> Bool {
  sent.closed_by == made.closed_by
    and sent.phases == made.phases
    and sent.is_certain == made.is_certain
    and sent.is_temporary == made.is_temporary
    and are_names_within(limit, made.sources, sent.sources)
    and are_names_within(limit, made.switches, sent.switches)
}

spec fn is_page_within(whole: Page?, sent: Page?) -> Bool {
  page = whole else return sent is none
  sent is some(start) and listing.is_start_of(page, start)
}

pub spec fn listed_count(reply: Reply) -> Int {
  if reply.list is some(page) { page.customers.size } else { 0 }
}

// Whether `sent` has all that `whole` does, except for the names that it says were cut, and the
// customers that it says remain.
pub spec fn is_sent_as(whole: Reply, sent: Reply) -> Bool {
  limit = sent.lists_cut_to
  sent.reply_to == whole.reply_to
    and sent.snapshot == whole.snapshot
    and sent.section == whole.section
    and sent.customers == whole.customers
    and is_page_within(whole.list, sent.list)
    and sent.phases.size == whole.phases.size
    and sent.loops.size == whole.loops.size
    and (every i, given in whole.phases { is_phase_within(limit, given, sent.phases[i]) })
    and every i, made in whole.loops { is_loop_within(limit, made, sent.loops[i]) }
}

// The size of `reply` if its page were the first `count` customers of `whole`.
spec fn size_with_first(reply: Reply, whole: Page, count: Int) -> Int {
  json.encode(Reply { ..reply, list: whole.shortened(count) }).size
}

// Whether `sent` has all of the page's customers, or would take over `room` bytes with the next.
spec fn has_all_that_fit(whole: Page, room: Size, sent: Reply) -> Bool {
  count = listed_count(sent)
  count >= whole.customers.size or size_with_first(sent, whole, count + 1) > room
}

// The most that one UDP datagram holds. The claims have their own copy, so that they'd catch a slip
// in the code's.
const udp_limit = 65_507

// Whether the rest of the reply takes at most half of a datagram, or can't be cut further.
pub spec fn gives_way_to_page(sent: Reply) -> Bool {
  2 * json.encode(Reply { ..sent, list: none }).size <= udp_limit or sent.lists_cut_to == 0
}
