// The terms in which network.stet's claims say what it means to load a snapshot faithfully.
part of network

// What the network holds about one link, with its position on each phase.
spec data Wire { device: Device, from: Int, to: Int, a: Position, b: Position, c: Position }

spec fn Network.wire(self, at: Int) -> Wire? {
  if not 0 <= at < @devices.size { return none }
  Wire {
    device: @devices[at],
    from: @wiring.links[at].from,
    to: @wiring.links[at].to,
    a: @positions(:a)[at],
    b: @positions(:b)[at],
    c: @positions(:c)[at],
  }
}

// A pole has its own position if one is given, and otherwise its switch's. One that isn't there
// conducts nothing.
spec fn wire_of(
  device: Device,
  from: Int,
  to: Int,
  phases: Phases,
  position: Position,
  poles: Poles,
) -> Wire {
  Wire {
    device,
    from,
    to,
    a: if phases.a { poles.a else position } else { :open },
    b: if phases.b { poles.b else position } else { :open },
    c: if phases.c { poles.c else position } else { :open },
  }
}

spec fn source_wire(by_id: Sections, source: snapshot.Source) -> Wire? {
  section = try by_id.get(source.section)
  phases = source.phases else section.phases
  wire_of(:source(source.id), grid, section.node, phases, :closed, Poles {})
}

// The phases of a switch or a joint.
spec fn phases_between(from: Section, to: Section, listed: Phases?) -> Phases {
  listed else Phases {
    a: from.phases.a and to.phases.a,
    b: from.phases.b and to.phases.b,
    c: from.phases.c and to.phases.c,
  }
}

spec fn switch_wire(by_id: Sections, switch: snapshot.Switch) -> Wire? {
  (from, to) = (try by_id.get(switch.from), try by_id.get(switch.to))
  phases = phases_between(from, to, switch.phases)
  wire_of(:switch(switch.id), from.node, to.node, phases, switch.position, switch.poles)
}

spec fn joint_wire(by_id: Sections, joint: snapshot.Joint) -> Wire? {
  (from, to) = (try by_id.get(joint.from), try by_id.get(joint.to))
  wire_of(:joint, from.node, to.node, phases_between(from, to, joint.phases), :closed, Poles {})
}

spec fn Network.wires(self) -> [Wire?] { range_list(0, @devices.size).map(at => @wire(at)) }

// The links are just the snapshot's sources, switches and joints, in that order.
spec fn has_links(network: Network, snapshot: Snapshot) -> Bool {
  network.wires()
    == snapshot.sources.map(source => source_wire(network.sections, source))
      + snapshot.switches.map(switch => switch_wire(network.sections, switch))
      + snapshot.joints.map(joint => joint_wire(network.sections, joint))
}

// Each switch is found by its id, with just the poles that it has. `first` is the first one's link.
spec fn has_switches(network: Network, first: Int, switches: [snapshot.Switch]) -> Bool {
  every i, listed in switches {
    network.switches.get(listed.id) is some(switch)
      and network.sections.get(listed.from) is some(from)
      and network.sections.get(listed.to) is some(to)
      and switch.link == first + i
      and switch.phases == phases_between(from, to, listed.phases)
  }
}

// Whether the network has a source, a switch and a customer, as any real one does.
pub spec fn Network.has_essentials(self) -> Bool {
  (any device in @devices { device is :source(_) })
    and (any device in @devices { device is :switch(_) })
    and @customers.count() > 0
}

pub spec fn Network.id_of(self, node: Int) -> Str { id_at(@sections, node) }
