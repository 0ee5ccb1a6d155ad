// Loads a snapshot's customers, and finds those who take certain phases. A customer may take
// several phases, from several sections.
part customers_terms

import ./faults { BadSnapshot }
import ./phases { Phase, Phases }
import ./sections { Sections, are_numbered, chosen_phases, grid, id_at }
import ./snapshot { CustomerId, Name }

// One place where a customer takes supply. Customers are numbered from 0, in order of their ids.
pub data Service { customer: Size, node: Size, phases: Phases }

// `flags` has some phases for each node.
pub fn Service.takes_flagged(self, flags: [Phases]) -> Bool { @phases.overlaps(flags[@node]) }

pub type Customers {
  pub readonly ids: List<Name>,
  pub readonly is_critical: List<Bool>,  // for each customer
  pub readonly services: List<Service>,
}
  claim @is_critical.size == @count()
  claim every service in @services { service.customer < @count() }
  claim are_in_customer_order(@services)

  // No two customers have the same id, and none is another's double because of a stray space.
  claim are_ascending(@ids)
  claim are_trimmed(@ids)

pub fn Customers.empty() -> Customers { Customers { ids: [], is_critical: [], services: [] } }

// The rows are sorted once here, so that no page of customers has to sort anything.
pub fn Customers.new(sections: Sections, listed: [snapshot.Customer]) -> Customers {
  proved require are_numbered(sections)
  claim if succeeds { has_customers(result, sections, listed) }
  claim if succeeds { has_marks(result, listed) }
  claim if succeeds { result.are_served_from(sections) }

  var rows = checked_rows(sections, listed)
  sort_rows(edit rows)
  customers_in(rows)
}

// A customer's row, with its section looked up.
data Row { id: read CustomerId, section: Str, node: Size, phases: Phases, is_critical: Bool }

fn checked_rows(sections: Sections, listed: [snapshot.Customer]) -> List<Row> {
  claim if succeeds { are_rows_for(sections, listed, result) }

  var rows = List<Row>()
  for index, row in listed {
    section = sections.get(row.section)
      else fail BadSnapshot { list: "customers", index, fault: :unknown_section }
    phases = chosen_phases(row.phases, section.phases) catch fault {
      fail BadSnapshot { list: "customers", index, fault }
    }

    is_critical = row.is_critical else false
    rows.push(Row { id: row.id, section: row.section, node: section.node, phases, is_critical })
  }

  rows
}

// Two stable sorts by text take half as long as one by a pair.
fn sort_rows(edit rows: List<Row>) {
  claim rows.size == old rows.size and are_sorted(rows)
  claim (every row in rows { (old rows).has(row) }) and every row in old rows { rows.has(row) }

  rows.sort_by(row => row.section)
  rows.sort_by(row => row.id[..])
}

fn customers_in(rows: [Row]) -> Customers {
  proved require are_sorted(rows)
  claim has_rows(result.ids, result.services, rows)
  claim has_row_marks(result, rows)

  var ids = List<Name>(), is_critical = List<Bool>(), services = List<Service>()
  for at, row in rows {
    invariant if at == 0 { ids.is_empty() } else { ids.last() == rows[at - 1].id }
    invariant are_ascending(ids) and has_rows(ids, services, rows[..at])

    if ids.last() != row.id {
      ids.push(row.id)
      is_critical.push(false)
    }

    customer = ids.size - 1
    if row.is_critical { is_critical[customer] = true }
    services.push(Service { customer, node: row.node, phases: row.phases })
  }

  Customers { ids, is_critical, services }
}

pub fn Customers.count(self) -> Size { @ids.size }

pub fn Customers.services_of(self, customer: Size) -> [Service] {
  claim every service in result { service.customer == customer and @services.has(service) }
  claim every service in @services {
    if service.customer == customer { result.has(service) }
  }

  rest = @services[@services.partition_point(service => service.customer < customer)..]
  rest[..rest.partition_point(service => service.customer == customer)]
}

// Returns, for each customer, whether they take a phase that's flagged where they take it.
pub fn Customers.who_takes_flagged(self, flags: [Phases]) -> List<Bool> {
  claim result.size == @count()
    and every customer, flag in result { flag == has_flagged_service(@services, flags, customer) }

  var is_counted = List.filled(@count(), false)
  for at, service in @services {
    invariant is_counted.size == @count() and every customer in 0..@count() {
      is_counted[customer] == has_flagged_service(@services[..at], flags, customer)
    }

    if service.takes_flagged(flags) { is_counted[service.customer] = true }
  }

  is_counted
}

// Returns how many customers take a phase that's flagged where they take it.
pub fn Customers.count_flagged(self, flags: [Phases]) -> Size {
  claim result
    == range_list(0, @count()).count(customer => has_flagged_service(@services, flags, customer))

  @who_takes_flagged(flags).count(flag => flag)
}
