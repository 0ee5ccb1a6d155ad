// Counts customers, who may each take several phases, from several sections.
import ./phases { Phase, Phases }
import ./snapshot { Name }

// One place where a customer takes supply. Customers are numbered from 0, in order of their ids.
pub data Service { customer: Size, node: Size, phases: Phases }

// `flags` has some phases for each node.
pub fn Service.takes_flagged(self, flags: [Phases]) -> Bool { @phases.overlaps(flags[@node]) }

// The services are in order of customer, and each customer's are in order of their sections' ids.
pub data Customers {
  ids: List<Name> = [],
  is_critical: List<Bool> = [],  // for each customer
  services: List<Service> = [],
}

pub fn Customers.count(self) -> Size { @ids.size }

pub fn Customers.services_of(self, customer: Size) -> [Service] {
  proved require every i, service in @services {
    every j in 0..i { @services[j].customer <= service.customer }
  }

  claim every service in result { service.customer == customer and @services.has(service) }
  claim every service in @services {
    if service.customer == customer { result.has(service) }
  }

  rest = @services[@services.partition_point(service => service.customer < customer)..]
  rest[..rest.partition_point(service => service.customer == customer)]
}

// Returns, for each customer, whether they take a phase that's flagged where they take it.
pub fn Customers.who_takes_flagged(self, flags: [Phases]) -> List<Bool> {
  claim result.size == @count()
    and every customer, flag in result { flag == has_flagged_service(@services, flags, customer) }

  var is_counted = List.filled(@count(), false)
  for at, service in @services {
    invariant is_counted.size == @count() and every customer in 0..@count() {
      is_counted[customer] == has_flagged_service(@services[..at], flags, customer)
    }

    if service.takes_flagged(flags) { is_counted[service.customer] = true }
  }

  is_counted
}

// Returns how many customers take a phase that's flagged where they take it.
pub fn Customers.count_flagged(self, flags: [Phases]) -> Size {
  claim result
    == range_list(0, @count()).count(customer => has_flagged_service(@services, flags, customer))

  @who_takes_flagged(flags).count(flag => flag)
}

pub spec fn has_flagged_service(services: [Service], flags: [Phases], customer: Int) -> Bool {
  any service in services {
    service.customer == customer
      and service.node < flags.size
      and any phase: Phase { service.phases.has(phase) and flags[service.node].has(phase) }
  }
}
