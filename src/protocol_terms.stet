// The terms in which protocol.stet's claims say that a reply carries its answer.
part of protocol

// A third of the largest datagram, rounded up. Another machine may be sent three times what it
// sent, so a request of this size has room for any reply.
const full_padding = 21_836

// Whether the page has fewer customers than its request allows, though more remain.
spec fn is_short_page(request: Request, sent: Reply) -> Bool {
  request.list is some(asked)
    and sent.list is some(page)
    and page.customers.size < (asked.limit else 100)
    and page.remaining > 0
}

spec fn is_reply_for(
  network: Network,
  id: Name,
  request: Request,
  answer: Answer,
  sent: Reply,
) -> Bool {
  whole = Reply {
    reply_to: id,
    snapshot: network.name,
    section: request.section,
    phases: answer.phases,
    loops: answer.loops,
    customers: answer.customers,
    list: sent.list,
  }

  is_sent_as(whole, sent)
    and if request.list is some(asked) {
      sent.list is some(page)
        and page.customers.size <= (asked.limit else 100)
        and listing.is_page(network, answer.losses, asked.only, asked.after, page)
    } else {
      sent.list is none
    }
}
