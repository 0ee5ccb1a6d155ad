// The terms in which listing.stet's claims say what a right page is.
part of listing

// There are flags for each node, and what will be lost is at risk.
pub spec fn are_consistent(network: Network, losses: Losses) -> Bool {
  losses.lost.size == network.wiring.node_count()
    and losses.at_risk.size == network.wiring.node_count()
    and every node, lost in losses.lost {
      every phase: Phase {
        if lost.has(phase) { losses.at_risk[node].has(phase) }
      }
    }
}

// The count that a customer is in, if any.
spec fn customer_risk(network: Network, losses: Losses, customer: Int) -> CustomerRisk? {
  if has_flagged_service(network.customers.services, losses.lost, customer) { return :will_lose }
  if has_flagged_service(network.customers.services, losses.at_risk, customer) {
    :may_lose
  } else {
    none
  }
}

spec fn is_critical_id(network: Network, name: Str) -> Bool {
  any customer, id in network.customers.ids {
    id == name and network.customers.is_critical[customer]
  }
}

// The list's order: the critical customers and then the others, each in order of id.
spec fn comes_before(network: Network, first: Str, second: Str) -> Bool {
  if is_critical_id(network, first) == is_critical_id(network, second) {
    first < second
  } else {
    is_critical_id(network, first)
  }
}

// A customer's id is a place in the list's order. Any other name is just compared with the ids.
spec fn is_after(network: Network, name: Str, id: Str) -> Bool {
  is_an_id = any other in network.customers.ids { other == name }
  if is_an_id { comes_before(network, name, id) } else { name < id }
}

spec fn is_selected(
  network: Network,
  losses: Losses,
  only: CustomerRisk?,
  after: Name?,
  customer: Int,
) -> Bool {
  id = network.customers.ids.get(customer) else return false
  risk = customer_risk(network, losses, customer) else return false
  (only is none or only == risk) and if after is some(name) { is_after(network, name, id) }
}

// Of the first `end` customers, the selected ones who are critical, or those who aren't.
spec fn selected_in_group(
  network: Network,
  losses: Losses,
  only: CustomerRisk?,
  after: Name?,
  is_critical: Bool,
  end: Int,
) -> [Int] {
  claim every customer in result { 0 <= customer < end }

  range_list(0, end).filter(customer => {
    network.customers.is_critical.get(customer) == is_critical
      and is_selected(network, losses, only, after, customer)
  })
}

spec fn selected(network: Network, losses: Losses, only: CustomerRisk?, after: Name?) -> [Int] {
  selected_in_group(network, losses, only, after, true, network.customers.count())
    + selected_in_group(network, losses, only, after, false, network.customers.count())
}

// Whether one of `services` takes this phase at this node.
spec fn takes(services: [Service], customer: Int, node: Int, phase: Phase) -> Bool {
  any service in services {
    service.customer == customer and service.node == node and service.phases.has(phase)
  }
}

// Whether `site` has all of the phases that the customer takes at its node.
spec fn is_site(network: Network, customer: Int, site: Service) -> Bool {
  grid < site.node < network.wiring.node_count() and every phase: Phase {
    site.phases.has(phase) == takes(network.customers.services, customer, site.node, phase)
  }
}

spec fn has_flag(flags: [Phases], site: Service) -> Bool {
  site.node < flags.size
    and any phase: Phase { site.phases.has(phase) and flags[site.node].has(phase) }
}

spec fn are_in_id_order(network: Network, sites: [Service]) -> Bool {
  every i, site in sites {
    every j in 0..i { network.id_of(sites[j].node) < network.id_of(site.node) }
  }
}

// Whether `sites` has each node at which the customer takes supply, once, in order of id.
spec fn are_sites(network: Network, customer: Int, sites: [Service]) -> Bool {
  (every site in sites { is_site(network, customer, site) })
    and are_in_id_order(network, sites)
    and every service in network.customers.services {
      if service.customer == customer {
        any site in sites { site.node == service.node }
      }
    }
}

// The sites with a phase that will be lost, and then the others with one that may be.
spec fn affected_among(losses: Losses, sites: [Service]) -> [Service] {
  sites.filter(site => has_flag(losses.lost, site))
    + sites.filter(site => has_flag(losses.at_risk, site) and not has_flag(losses.lost, site))
}

spec fn is_loss_at(network: Network, losses: Losses, site: Service, given: SectionLoss) -> Bool {
  lost = losses.lost.get(site.node) else return false
  at_risk = losses.at_risk.get(site.node) else return false
  given.section == network.id_of(site.node)
    and given.will_lose != Phases {}
    and given.may_lose != Phases {}
    and every phase: Phase {
      (given.will_lose else Phases {}).has(phase) == (site.phases.has(phase) and lost.has(phase))
        and (given.may_lose else Phases {}).has(phase)
          == (site.phases.has(phase) and at_risk.has(phase) and not lost.has(phase))
    }
}

// Whether `entry` gives the first ten of these sites, and says how many more there are.
spec fn gives_sites(network: Network, losses: Losses, affected: [Service], entry: Entry) -> Bool {
  entry.sections.size == min(affected.size, 10)
    and (every i, given in entry.sections { is_loss_at(network, losses, affected[i], given) })
    and entry.more_sections != 0
    and (entry.more_sections else 0) == affected.size - entry.sections.size
}

spec fn gives_affected_sections(
  network: Network,
  losses: Losses,
  customer: Int,
  entry: Entry,
) -> Bool {
  opaque
  any sites: List<Service> {
    are_sites(network, customer, sites)
      and gives_sites(network, losses, affected_among(losses, sites), entry)
  }
}

spec fn is_entry(network: Network, losses: Losses, customer: Int, entry: Entry) -> Bool {
  network.customers.ids.get(customer) == entry.id
    and entry.is_critical == (if network.customers.is_critical[customer] { true } else { none })
    and customer_risk(network, losses, customer) == entry.risk
    and gives_affected_sections(network, losses, customer, entry)
}

// Whether `page` has the first of the selected customers, and at least one if there's any.
pub spec fn is_page(
  network: Network,
  losses: Losses,
  only: CustomerRisk?,
  after: Name?,
  page: Page,
) -> Bool {
  wanted = selected(network, losses, only, after)
  page.customers.size + page.remaining == wanted.size
    and (page.customers.size > 0 or wanted.size == 0)
    and every i, entry in page.customers { is_entry(network, losses, wanted[i], entry) }
}

// Whether `sent` is `whole` with just its first customers, and at least one if it has any.
pub spec fn is_start_of(whole: Page, sent: Page) -> Bool {
  min(whole.customers.size, 1) <= sent.customers.size <= whole.customers.size
    and sent.customers == whole.customers[..sent.customers.size]
    and sent.customers.size + sent.remaining == whole.customers.size + whole.remaining
}
