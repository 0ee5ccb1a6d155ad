// The terms in which network.stet's claims say what it means to load a snapshot faithfully.
part of network

// What the network holds about one link, with its position on each phase.
spec data Wire { device: Device, from: Int, to: Int, a: Position, b: Position, c: Position }

spec fn Network.wire(self, at: Int) -> Wire? {
  if not 0 <= at < @devices.size { return none }
  Wire {
    device: @devices[at],
    from: @wiring.links[at].from,
    to: @wiring.links[at].to,
    a: @positions(:a)[at],
    b: @positions(:b)[at],
    c: @positions(:c)[at],
  }
}

// A pole has its own position if one is given, and otherwise its switch's. One that isn't there
// conducts nothing.
spec fn wire_of(
  device: Device,
  from: Int,
  to: Int,
  phases: Phases,
  position: Position,
  poles: Poles,
) -> Wire {
  Wire {
    device,
    from,
    to,
    a: if phases.a { poles.a else position } else { :open },
    b: if phases.b { poles.b else position } else { :open },
    c: if phases.c { poles.c else position } else { :open },
  }
}

spec fn source_wire(by_id: Sections, source: snapshot.Source) -> Wire? {
  section = try by_id.get(source.section)
  phases = source.phases else section.phases
  wire_of(:source(source.id), grid, section.node, phases, :closed, Poles {})
}

// The phases of a switch or a joint.
spec fn phases_between(from: Section, to: Section, listed: Phases?) -> Phases {
  listed else Phases {
    a: from.phases.a and to.phases.a,
    b: from.phases.b and to.phases.b,
    c: from.phases.c and to.phases.c,
  }
}

spec fn switch_wire(by_id: Sections, switch: snapshot.Switch) -> Wire? {
  (from, to) = (try by_id.get(switch.from), try by_id.get(switch.to))
  phases = phases_between(from, to, switch.phases)
  wire_of(:switch(switch.id), from.node, to.node, phases, switch.position, switch.poles)
}

spec fn joint_wire(by_id: Sections, joint: snapshot.Joint) -> Wire? {
  (from, to) = (try by_id.get(joint.from), try by_id.get(joint.to))
  wire_of(:joint, from.node, to.node, phases_between(from, to, joint.phases), :closed, Poles {})
}

spec fn Network.wires(self) -> [Wire?] { range_list(0, @devices.size).map(at => @wire(at)) }

// The links are just the snapshot's sources, switches and joints, in that order.
spec fn has_links(network: Network, snapshot: Snapshot) -> Bool {
  network.wires()
    == snapshot.sources.map(source => source_wire(network.sections, source))
      + snapshot.switches.map(switch => switch_wire(network.sections, switch))
      + snapshot.joints.map(joint => joint_wire(network.sections, joint))
}

// Each switch is found by its id, with just the poles that it has. `first` is the first one's link.
spec fn has_switches(network: Network, first: Int, switches: [snapshot.Switch]) -> Bool {
  every i, listed in switches {
    network.switches.get(listed.id) is some(switch)
      and network.sections.get(listed.from) is some(from)
      and network.sections.get(listed.to) is some(to)
      and switch.link == first + i
      and switch.phases == phases_between(from, to, listed.phases)
  }
}

// Whether the network has a source, a switch and a customer, as any real one does.
pub spec fn Network.has_essentials(self) -> Bool {
  (any device in @devices { device is :source(_) })
    and (any device in @devices { device is :switch(_) })
    and @customers.count() > 0
}

pub spec fn Network.id_of(self, node: Int) -> Str { id_at(@sections, node) }

pub spec fn are_ascending(ids: [Name]) -> Bool {
  every i in 0..ids.size {
    every j in 0..i { ids[j] < ids[i] }
  }
}

spec fn are_trimmed(ids: [Name]) -> Bool {
  every id in ids { not id.starts_with(" ") and not id.ends_with(" ") }
}

// The services are in order of customer, and then of their sections' ids.
spec fn are_in_order(by_id: Sections, services: [Service]) -> Bool {
  every i, service in services {
    every j in 0..i {
      services[j].customer < service.customer
        or services[j].customer == service.customer
          and id_at(by_id, services[j].node) <= id_at(by_id, service.node)
    }
  }
}

spec fn is_row_for(by_id: Sections, listed: snapshot.Customer, row: Row) -> Bool {
  row.id == listed.id
    and row.section == listed.section
    and row.phases == listed.phases
    and row.is_critical == (listed.is_critical == true)
    and by_id.get(row.section) is some(section)
    and row.node == section.node
}

spec fn are_rows_for(by_id: Sections, listed: [snapshot.Customer], rows: [Row]) -> Bool {
  rows.size == listed.size and every i, row in rows { is_row_for(by_id, listed[i], row) }
}

spec fn are_sorted(rows: [Row]) -> Bool {
  every i, row in rows {
    every j in 0..i {
      rows[j].id < row.id or rows[j].id == row.id and rows[j].section <= row.section
    }
  }
}

spec fn has_rows(customers: Customers, rows: [Row]) -> Bool {
  customers.services.size == rows.size and every i, service in customers.services {
    customers.ids.get(service.customer) == rows[i].id
      and service.node == rows[i].node
      and service.phases == rows[i].phases
  }
}

spec fn has_row_marks(customers: Customers, rows: [Row]) -> Bool {
  customers.is_critical.size == customers.ids.size and every customer, id in customers.ids {
    customers.is_critical[customer] == any row in rows { row.id == id and row.is_critical }
  }
}

spec fn is_service_for(
  ids: [Name],
  by_id: Sections,
  row: snapshot.Customer,
  service: Service,
) -> Bool {
  ids.get(service.customer) == row.id
    and by_id.get(row.section) is some(section)
    and service.node == section.node
    and service.phases == row.phases
}

// Each row is a service of the customer who has its id, and no two customers have the same id.
spec fn has_customers(customers: Customers, by_id: Sections, rows: [snapshot.Customer]) -> Bool {
  Customers { ids, is_critical: _, services } = customers
  services.size == rows.size
    and are_ascending(ids)
    and (every row in rows {
      any service in services { is_service_for(ids, by_id, row, service) }
    })
    and every service in services {
      any row in rows { is_service_for(ids, by_id, row, service) }
    }
}

// A customer is critical exactly when one of their rows says so.
spec fn has_marks(customers: Customers, rows: [snapshot.Customer]) -> Bool {
  customers.is_critical.size == customers.ids.size and every customer, id in customers.ids {
    customers.is_critical[customer] == any row in rows { row.id == id and row.is_critical == true }
  }
}
