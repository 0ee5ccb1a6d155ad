// What a display has once it has followed the pages, whatever their sizes.
part of listing

// The `after` with which a display asks for the page that follows these.
spec fn next_after(pages: [Page]) -> Name? {
  page = try pages.last()
  entry = try page.customers.last()
  entry.id
}

// Whether a display could get these pages by asking for the one after `start`, and then for the
// next as long as any customers remain.
spec fn are_followed(
  network: Network,
  losses: Losses,
  only: CustomerRisk?,
  start: Name?,
  pages: [Page],
) -> Bool {
  pages.size > 0 and every i, page in pages {
    is_page(network, losses, only, if i == 0 { start } else { next_after(pages[..i]) }, page)
      and (page.remaining > 0 or i == pages.size - 1)
  }
}

spec fn entries_on(pages: [Page]) -> [Entry] { pages.flat_map(page => page.customers) }

// Among the first `end` customers of one's own group, asking after their id selects just those who
// follow them.
proof fn group_resumes(network: Network, losses: Losses, only: CustomerRisk?, last: Int, end: Int) {
  require 0 <= last < end <= network.customers.count()
  claim {
    group = network.customers.is_critical[last]
    selected_in_group(network, losses, only, none, group, end)
      == selected_in_group(network, losses, only, none, group, last + 1)
        + selected_in_group(network, losses, only, network.customers.ids[last], group, end)
  }

  decreases end

  if end > last + 1 { group_resumes(network, losses, only, last, end - 1) }
}

// All of the others come after a critical customer, and no critical customer comes after another.
proof fn other_group_is_whole(
  network: Network,
  losses: Losses,
  only: CustomerRisk?,
  last: Int,
  end: Int,
) {
  require 0 <= last < network.customers.count(), end <= network.customers.count()
  claim {
    id = network.customers.ids[last]
    if network.customers.is_critical[last] {
      selected_in_group(network, losses, only, id, false, end)
        == selected_in_group(network, losses, only, none, false, end)
    } else {
      selected_in_group(network, losses, only, id, true, end).size == 0
    }
  }

  decreases end

  if end > 0 { other_group_is_whole(network, losses, only, last, end - 1) }
}

// The selected customer at `place` in a group has that many of it before them.
proof fn place_is_count(
  network: Network,
  losses: Losses,
  only: CustomerRisk?,
  group: Bool,
  place: Int,
  end: Int,
) {
  require 0 <= place < selected_in_group(network, losses, only, none, group, end).size
  claim {
    customer = selected_in_group(network, losses, only, none, group, end)[place]
    selected_in_group(network, losses, only, none, group, customer + 1).size == place + 1
  }

  decreases end

  if place < selected_in_group(network, losses, only, none, group, end - 1).size {
    place_is_count(network, losses, only, group, place, end - 1)
  }
}

// Asking after the customer at `place` in the whole list selects just the rest of it.
proof fn selection_resumes(network: Network, losses: Losses, only: CustomerRisk?, place: Int) {
  require 0 <= place < selected(network, losses, only, none).size
  claim {
    wanted = selected(network, losses, only, none)
    selected(network, losses, only, network.customers.ids[wanted[place]]) == wanted[place + 1..]
  }

  end = network.customers.count()
  last = selected(network, losses, only, none)[place]
  critical_count = selected_in_group(network, losses, only, none, true, end).size
  group_resumes(network, losses, only, last, end)
  other_group_is_whole(network, losses, only, last, end)
  if place < critical_count {
    place_is_count(network, losses, only, true, place, end)
  } else {
    place_is_count(network, losses, only, false, place - critical_count, end)
  }
}

// The pages so far have the first selected customers, and the last says how many are left. Each
// has a new one, so they can't go on forever.
pub proof fn pages_join_up(network: Network, losses: Losses, only: CustomerRisk?, pages: [Page]) {
  require are_followed(network, losses, only, none, pages)
  claim entries_on(pages).size + pages[pages.size - 1].remaining
    == selected(network, losses, only, none).size
  claim every i, entry in entries_on(pages) {
    is_entry(network, losses, selected(network, losses, only, none)[i], entry)
  }

  claim pages.size <= max(entries_on(pages).size, 1)
  decreases pages.size

  if pages.size > 1 {
    earlier = pages[..pages.size - 1]
    pages_join_up(network, losses, only, earlier)

    wanted = selected(network, losses, only, none)
    done = entries_on(earlier).size
    selection_resumes(network, losses, only, done - 1)

    // So the newest page begins just where the earlier ones stopped.
    prove selected(network, losses, only, next_after(earlier)) == wanted[done..]
  }
}

// Nobody who's selected misses a notice or gets two, and nobody else gets one.
pub proof fn everyone_is_listed_once(
  network: Network,
  losses: Losses,
  only: CustomerRisk?,
  pages: [Page],
) {
  require are_followed(network, losses, only, none, pages), pages[pages.size - 1].remaining == 0
  claim every customer, id in network.customers.ids {
    is_selected(network, losses, only, none, customer)
      == any entry in entries_on(pages) { entry.id == id }
  }

  claim every entry in entries_on(pages) { network.customers.ids.has(entry.id) }
  claim every i, entry in entries_on(pages) {
    every j in 0..i { comes_before(network, entries_on(pages)[j].id, entry.id) }
  }

  pages_join_up(network, losses, only, pages)
}

// A selected customer who isn't on a page remains, and is selected by the request for the next.
proof fn page_passes_nobody(
  network: Network,
  losses: Losses,
  only: CustomerRisk?,
  after: Name?,
  page: Page,
  customer: Int,
) {
  require is_page(network, losses, only, after, page)
  require is_selected(network, losses, only, after, customer)
  claim (any entry in page.customers { entry.id == network.customers.ids[customer] })
    or page.remaining > 0 and is_selected(network, losses, only, next_after([page]), customer)

  prove selected(network, losses, only, after).has(customer)
}

// A display that begins after a made-up name misses no selected customer whose id comes after it.
// They're on one of its pages, or else more remain and its next request selects them.
pub proof fn made_up_name_skips_nobody(
  network: Network,
  losses: Losses,
  only: CustomerRisk?,
  name: Name,
  pages: [Page],
  customer: Int,
) {
  require not network.customers.ids.has(name), are_followed(network, losses, only, name, pages)
  require is_selected(network, losses, only, none, customer), network.customers.ids[customer] > name
  claim (any entry in entries_on(pages) { entry.id == network.customers.ids[customer] })
    or pages[pages.size - 1].remaining > 0
      and is_selected(network, losses, only, next_after(pages), customer)
  decreases pages.size

  earlier = pages[..pages.size - 1]
  if pages.size == 1 {
    page_passes_nobody(network, losses, only, name, pages[0], customer)
  } else {
    made_up_name_skips_nobody(network, losses, only, name, earlier, customer)
    if is_selected(network, losses, only, next_after(earlier), customer) {
      page_passes_nobody(
        network,
        losses,
        only,
        next_after(earlier),
        pages[pages.size - 1],
        customer,
      )
    }
  }
}

spec fn has_marks_first(entries: [Entry]) -> Bool {
  every i, entry in entries {
    every j in 0..i {
      if entry.is_critical == true { entries[j].is_critical == true }
    }
  }
}

// A dispatcher who phones down a page until the marks stop has missed no critical customer on it,
// wherever it began.
pub proof fn page_has_marks_first(
  network: Network,
  losses: Losses,
  only: CustomerRisk?,
  after: Name?,
  page: Page,
) {
  require is_page(network, losses, only, after, page)
  claim has_marks_first(page.customers)
}

// The same goes for the pages that they've followed, and no later page could have one either.
pub proof fn critical_customers_come_first(
  network: Network,
  losses: Losses,
  only: CustomerRisk?,
  pages: [Page],
) {
  require are_followed(network, losses, only, none, pages)
  claim has_marks_first(entries_on(pages))
  claim if any entry in entries_on(pages) { entry.is_critical is none } {
    every customer, id in network.customers.ids {
      if network.customers.is_critical[customer]
          and is_selected(network, losses, only, none, customer) {
        any entry in entries_on(pages) { entry.id == id and entry.is_critical == true }
      }
    }
  }

  pages_join_up(network, losses, only, pages)
}

// Those who are listed with a risk are as many as its count.
pub proof fn list_matches_counts(
  network: Network,
  losses: Losses,
  counts: Counts,
  only: CustomerRisk?,
  pages: [Page],
  risk: CustomerRisk,
) {
  require are_consistent(network, losses), are_counts_of(network, losses, counts)
  require are_followed(network, losses, only, none, pages), pages[pages.size - 1].remaining == 0
  require only is none or only == risk
  claim entries_on(pages).count(entry => entry.risk == risk)
    == if risk == :will_lose { counts.will_lose } else { counts.may_lose }

  pages_join_up(network, losses, only, pages)
  wanted = selected(network, losses, only, none)
  everyone = range_list(0, network.customers.count())
  prove entries_on(pages).count(entry => entry.risk == risk)
    == wanted.count(customer => customer_risk(network, losses, customer) == risk)
  prove wanted.count(customer => customer_risk(network, losses, customer) == risk)
    == everyone.count(customer => customer_risk(network, losses, customer) == risk)
  risks_add_up(network, losses, network.customers.count())
}

// Each affected customer has just one of the two risks.
proof fn risks_add_up(network: Network, losses: Losses, end: Int) {
  require are_consistent(network, losses)
  claim {
    services = network.customers.services
    first = range_list(0, end)
    will_lose = first.count(customer => customer_risk(network, losses, customer) == :will_lose)
    may_lose = first.count(customer => customer_risk(network, losses, customer) == :may_lose)
    will_lose == first.count(customer => has_flagged_service(services, losses.lost, customer))
      and will_lose + may_lose
        == first.count(customer => has_flagged_service(services, losses.at_risk, customer))
  }

  decreases end

  if end > 0 { risks_add_up(network, losses, end - 1) }
}
