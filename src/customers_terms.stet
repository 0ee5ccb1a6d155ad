// The terms in which claims say that the customers are valid, and are the snapshot's.
part of customers

spec fn are_ascending(ids: [Name]) -> Bool {
  every i in 0..ids.size {
    every j in 0..i { ids[j] < ids[i] }
  }
}

spec fn are_trimmed(ids: [Name]) -> Bool {
  every id in ids { not id.starts_with(" ") and not id.ends_with(" ") }
}

spec fn are_in_customer_order(services: [Service]) -> Bool {
  every i, service in services {
    every j in 0..i { services[j].customer <= service.customer }
  }
}

// Each service is at one of the sections, and a customer's are in order of their sections' ids.
pub spec fn Customers.are_served_from(self, by_id: Sections) -> Bool {
  (every service in @services { grid < service.node <= by_id.size })
    and every i, service in @services {
      every j in 0..i {
        if @services[j].customer == service.customer {
          id_at(by_id, @services[j].node) <= id_at(by_id, service.node)
        }
      }
    }
}

spec fn is_row_for(by_id: Sections, listed: snapshot.Customer, row: Row) -> Bool {
  row.id == listed.id
    and row.section == listed.section
    and row.phases == listed.phases
    and row.is_critical == (listed.is_critical == true)
    and by_id.get(row.section) is some(section)
    and row.node == section.node
}

spec fn are_rows_for(by_id: Sections, listed: [snapshot.Customer], rows: [Row]) -> Bool {
  rows.size == listed.size and every i, row in rows { is_row_for(by_id, listed[i], row) }
}

spec fn are_sorted(rows: [Row]) -> Bool {
  every i, row in rows {
    every j in 0..i {
      rows[j].id < row.id or rows[j].id == row.id and rows[j].section <= row.section
    }
  }
}

spec fn has_rows(ids: [Name], services: [Service], rows: [Row]) -> Bool {
  services.size == rows.size and every i, service in services {
    ids.get(service.customer) == rows[i].id
      and service.node == rows[i].node
      and service.phases == rows[i].phases
  }
}

spec fn has_row_marks(customers: Customers, rows: [Row]) -> Bool {
  every customer, id in customers.ids {
    customers.is_critical[customer] == any row in rows { row.id == id and row.is_critical }
  }
}

spec fn is_service_for(
  ids: [Name],
  by_id: Sections,
  row: snapshot.Customer,
  service: Service,
) -> Bool {
  ids.get(service.customer) == row.id
    and by_id.get(row.section) is some(section)
    and service.node == section.node
    and service.phases == row.phases
}

// Each row is a service of the customer who has its id, and there's no other service.
pub spec fn has_customers(
  customers: Customers,
  by_id: Sections,
  rows: [snapshot.Customer],
) -> Bool {
  Customers { ids, is_critical: _, services } = customers
  services.size == rows.size
    and (every row in rows {
      any service in services { is_service_for(ids, by_id, row, service) }
    })
    and every service in services {
      any row in rows { is_service_for(ids, by_id, row, service) }
    }
}

// A customer is critical exactly when one of their rows says so.
pub spec fn has_marks(customers: Customers, rows: [snapshot.Customer]) -> Bool {
  every customer, id in customers.ids {
    customers.is_critical[customer] == any row in rows { row.id == id and row.is_critical == true }
  }
}

pub spec fn has_flagged_service(services: [Service], flags: [Phases], customer: Int) -> Bool {
  any service in services {
    service.customer == customer
      and service.node < flags.size
      and any phase: Phase { service.phases.has(phase) and flags[service.node].has(phase) }
  }
}
