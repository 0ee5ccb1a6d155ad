// Lists the customers who are in an answer's counts, a page at a time.
import ./customers { Service }
import ./network { Network }
import ./phases { Phases }
import ./snapshot { Name }
import ./study { Losses }

// The count that a customer is in.
pub type Risk = will_lose | may_lose

pub type Limit = Int where 1 <= it <= 1000

// These have no defaults of their own, since a null is the same as a field that's left out.
pub data ListRequest { limit: Limit? = none, only: Risk? = none, after: Name? = none }

const default_limit = 100
const max_sections = 10

// `remaining` is how many more customers the request selects.
pub data Page { customers: List<Entry>, remaining: Size }

pub data Entry { id: Name, risk: Risk, sections: List<SectionLoss>, more_sections: Size? = none }
pub data SectionLoss { section: Text, will_lose: Phases? = none, may_lose: Phases? = none }

// Returns the page with just its first `count` customers. The others then remain.
pub fn Page.shortened(self, count: Size) -> Page {
  customers = copy @customers.first_items(count)
  Page { customers, remaining: @remaining + @customers.size - customers.size }
}

// Makes one service of each run at the same node.
fn merged(services: [Service]) -> List<Service> {
  var sites = List<Service>()
  for service in services {
    if edit sites.last() is some(last) and last.node == service.node {
      last.phases = last.phases.joined_with(service.phases)
    } else {
      sites.push(service)
    }
  }

  sites
}

fn unless_empty(phases: Phases) -> Phases? {
  if phases == Phases {} { none } else { phases }
}

fn section_loss(network: Network, losses: Losses, site: Service) -> SectionLoss {
  lost = losses.lost[site.node]
  SectionLoss {
    section: network.section_id(site.node),
    will_lose: unless_empty(site.phases.shared_with(lost)),
    may_lose: unless_empty(site.phases.shared_with(losses.at_risk[site.node]).except(lost)),
  }
}

fn entry_of(network: Network, losses: Losses, customer: Size, risk: Risk) -> Entry {
  sites = merged(network.customers.services_of(customer))
  affected = sites.filter(site => site.is_hit(losses.lost))
    + sites.filter(site => site.is_hit(losses.at_risk) and not site.is_hit(losses.lost))
  Entry {
    id: network.customers.ids[customer],
    risk,
    sections: affected.first_items(max_sections).map(site => section_loss(network, losses, site)),
    more_sections: if affected.size > max_sections { affected.size - max_sections } else { none },
  }
}

// Returns the numbers of the customers that a request selects, in order. `will_lose` flags those
// in that count.
fn selection(
  network: Network,
  losses: Losses,
  will_lose: [Bool],
  asked: ListRequest,
) -> List<Size> {
  ids = network.customers.ids
  is_affected = network.customers.hits(losses.at_risk)
  first = if asked.after is some(after) { ids.partition_point(id => id <= after) } else { 0 }
  var selected = List<Size>()
  for customer in first..ids.size {
    is_selected = match asked.only {
      none => is_affected[customer]
      some(:will_lose) => will_lose[customer]
      some(:may_lose) => is_affected[customer] and not will_lose[customer]
    }

    if is_selected { selected.push(customer) }
  }

  selected
}

// Returns the first customers that a request selects, up to its limit.
pub fn page(network: Network, losses: Losses, asked: ListRequest) -> Page uses nothing {
  will_lose = network.customers.hits(losses.lost)
  selected = selection(network, losses, will_lose, asked)
  customers = selected.first_items(asked.limit else default_limit).map(customer => {
    entry_of(network, losses, customer, if will_lose[customer] { :will_lose } else { :may_lose })
  })

  Page { customers, remaining: selected.size - customers.size }
}
