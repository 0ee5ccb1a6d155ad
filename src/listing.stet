// Lists the customers who are in an answer's counts, a page at a time.
part listing_terms, proofs/listing

import ./counts { Counts, Losses, are_counts_of }
import ./customers { Service, has_flagged_service }
import ./network { Network }
import ./phases { Phase, Phases }
import ./sections { grid }
import ./snapshot { Name }

// The count that a customer is in.
pub type CustomerRisk = will_lose | may_lose

pub type Limit = Int where 1 <= it <= 1000

// These have no defaults of their own, since a null is the same as a field that's left out.
pub data ListRequest { limit: Limit? = none, only: CustomerRisk? = none, after: Name? = none }

const default_limit = 100
const max_sections = 10

// `remaining` is how many more customers the request selects.
pub data Page { customers: List<Entry>, remaining: Size }

// `is_critical` is true or none, so that a reply leaves it out for the other customers.
pub data Entry {
  id: Name,
  is_critical: Bool? = none,
  risk: CustomerRisk,
  sections: List<SectionLoss>,
  more_sections: Size? = none,
}

pub data SectionLoss { section: Text, will_lose: Phases? = none, may_lose: Phases? = none }

// Returns the page with just its first `count` customers. The others then remain.
pub fn Page.shortened(self, count: Size) -> Page {
  proved require @customers.size + @remaining <= Size.largest()
  claim never panics
  claim result.customers.size == min(count, @customers.size)
  claim if count > 0 { is_start_of(self, result) }

  customers = copy @customers.first_items(count)
  Page { customers, remaining: @remaining + @customers.size - customers.size }
}

// Returns one service for each section at which a customer takes supply, in order of id.
fn sites_of(network: Network, customer: Size) -> List<Service> {
  claim never panics
  claim are_sites(network, customer, result)

  services = network.customers.services_of(customer)
  prove every i, service in services {
    every j in 0..i {
      network.id_of(services[j].node) <= network.id_of(service.node)
    }
  }

  var sites = List<Service>()
  for at, service in services {
    invariant are_in_id_order(network, sites)
    invariant if at == 0 {
      sites.is_empty()
    } else {
      sites.size > 0 and sites[sites.size - 1].node == services[at - 1].node
    }

    invariant every site in sites {
      grid < site.node < network.wiring.node_count() and every phase: Phase {
        site.phases.has(phase) == takes(services[..at], customer, site.node, phase)
      }
    }

    invariant every i in 0..at {
      any site in sites { site.node == services[i].node }
    }

    if edit sites.last() is some(last) and last.node == service.node {
      last.phases = last.phases.joined_with(service.phases)
    } else {
      sites.push(service)
    }
  }

  sites
}

fn unless_empty(phases: Phases) -> Phases? {
  if phases == Phases {} { none } else { phases }
}

fn section_loss(network: Network, losses: Losses, site: Service) -> SectionLoss {
  proved require are_consistent(network, losses), grid < site.node < network.wiring.node_count()
  claim never panics
  claim is_loss_at(network, losses, site, result)

  lost = losses.lost[site.node]
  SectionLoss {
    section: network.section_id(site.node),
    will_lose: unless_empty(site.phases.shared_with(lost)),
    may_lose: unless_empty(site.phases.shared_with(losses.at_risk[site.node]).except(lost)),
  }
}

fn entry_of(network: Network, losses: Losses, customer: Size, risk: CustomerRisk) -> Entry {
  proved require are_consistent(network, losses), customer < network.customers.count()
  claim never panics
  claim result.id == network.customers.ids[customer] and result.risk == risk
  claim result.is_critical == if network.customers.is_critical[customer] { true } else { none }
  claim gives_affected_sections(network, losses, customer, result)

  sites = sites_of(network, customer)
  affected = sites.filter(site => site.takes_flagged(losses.lost)) + sites.filter(
    site => site.takes_flagged(losses.at_risk) and not site.takes_flagged(losses.lost)
  )
  Entry {
    id: network.customers.ids[customer],
    is_critical: if network.customers.is_critical[customer] { true } else { none },
    risk,
    sections: affected.first_items(max_sections).map(site => section_loss(network, losses, site)),
    more_sections: if affected.size > max_sections { affected.size - max_sections } else { none },
  }
}

// A list has two groups: the critical customers, and then the others. Returns the number from which
// one group's customers come after a name, or none if that whole group is before it.
fn first_after(network: Network, after: Name?, is_critical: Bool) -> Size? {
  claim never panics
  claim if result is some(first) { first <= network.customers.count() }
  claim every customer, id in network.customers.ids {
    if network.customers.is_critical[customer] == is_critical {
      (result is some(first) and customer >= first)
        == if after is some(name) { is_after(network, name, id) }
    }
  }

  name = after else return 0
  ids = network.customers.ids
  next = ids.partition_point(id => id <= name)
  is_made_up = next == 0 or ids[next - 1] != name
  if is_made_up or network.customers.is_critical[next - 1] == is_critical { return next }

  // The name is that of a customer in the other group.
  if is_critical { none } else { 0 }
}

// Returns the numbers of the customers that a request selects, with the critical ones first.
// `will_lose` flags those in that count.
fn selection(
  network: Network,
  losses: Losses,
  will_lose: [Bool],
  asked: ListRequest,
) -> List<Size> {
  proved require are_consistent(network, losses), will_lose.size == network.customers.count()
  proved require every customer, flag in will_lose {
    flag == has_flagged_service(network.customers.services, losses.lost, customer)
  }

  claim never panics
  claim result == selected(network, losses, asked.only, asked.after)

  is_affected = network.customers.who_takes_flagged(losses.at_risk)
  marks = network.customers.is_critical[..]
  var chosen = List<Size>()
  for is_critical in [true, false] {
    first = first_after(network, asked.after, is_critical) else continue
    spec earlier = chosen
    for customer in first..marks.size {
      invariant chosen
        == earlier
          + selected_in_group(network, losses, asked.only, asked.after, is_critical, customer)

      if marks[customer] != is_critical { continue }
      is_chosen = match asked.only {
        none => is_affected[customer]
        some(:will_lose) => will_lose[customer]
        some(:may_lose) => is_affected[customer] and not will_lose[customer]
      }

      if is_chosen { chosen.push(customer) }
    }
  }

  chosen
}

// Returns the first customers that a request selects, up to its limit.
pub fn page(network: Network, losses: Losses, asked: ListRequest) -> Page uses nothing {
  proved require are_consistent(network, losses)
  claim never panics
  claim is_page(network, losses, asked.only, asked.after, result)
  claim result.customers.size == min(asked.limit else 100, result.customers.size + result.remaining)

  will_lose = network.customers.who_takes_flagged(losses.lost)
  chosen = selection(network, losses, will_lose, asked)
  customers = chosen.first_items(asked.limit else default_limit).map(customer => {
    entry_of(network, losses, customer, if will_lose[customer] { :will_lose } else { :may_lose })
  })

  Page { customers, remaining: chosen.size - customers.size }
}
