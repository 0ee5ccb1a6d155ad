// A snapshot that has been checked and numbered for tracing. Nothing changes it once it's loaded.
//
// Each section is a node. So is the grid behind the sources, and each source is a link from there.
part network_terms

import ./customers { Customers, has_customers, has_marks }
import ./faults { BadSnapshot, EmptyList, Fault }
import ./phases { Phase, Phases }
import ./sections {
  Section, Sections, are_numbered, chosen_phases, grid, has_sections, id_at, numbered_sections,
}
import ./snapshot { Name, Poles, Snapshot }
import ./supply { Position }
import ./wiring { Link, Wiring }

pub type Network {
  pub readonly name: Text,
  pub readonly wiring: Wiring,
  pub readonly devices: List<Device> = [],  // what each link is
  pub readonly customers: Customers,
  sections: Sections = Map(),
  switches: Map<Text, Switch> = Map(),

  // For each phase, the position of each link. A link is open on a phase that it doesn't have.
  positions_by_phase: [List<Position>; 3] = [[], [], []],
}
  claim @wiring.node_count() > grid and @devices.size == @wiring.links.size
  claim every positions in @positions_by_phase { positions.size == @devices.size }

  // Power comes in only through the sources, whose state is always known.
  claim every i, link in @wiring.links {
    link.to != grid and (link.from == grid) == (@devices[i] is :source(_))
  }
  claim every positions in @positions_by_phase {
    every i, device in @devices {
      if device is :source(_) { positions[i] != :unknown }
    }
  }

  // An id leads to a section of this network, or to the switch that has that id.
  claim every _, section in @sections { grid < section.node < @wiring.node_count() }
  claim every id, switch in @switches {
    switch.link < @devices.size and @devices[switch.link] is :switch(name) and name == id
  }

  // The sections are in the order of their nodes, and the customers take supply from them.
  claim are_numbered(@sections) and @sections.size + 1 == @wiring.node_count()
  claim @customers.are_served_from(@sections)

pub type Device = source(Name) | switch(Name) | joint
pub data Switch { link: Size, phases: Phases }

pub fn Network.section(self, id: Str) -> Section? { @sections.get(id) }
pub fn Network.section_id(self, node: Size) -> Str { @sections.key_at(node - 1) }
pub fn Network.switch(self, id: Str) -> Switch? { @switches.get(id) }
pub fn Network.positions(self, phase: Phase) -> [Position] { @positions_by_phase[Int(phase)] }

// Refuses a snapshot that has lost a whole list, or whose parts don't fit together, since a part
// that was skipped could be the one that makes a line live.
pub fn Network.new(snapshot: Snapshot) -> Network {
  claim if succeeds {
    result.name == snapshot.name and has_sections(result.sections, snapshot.sections)
  }

  claim if succeeds { has_links(result, snapshot) }
  claim if succeeds {
    has_switches(result, snapshot.sources.size, snapshot.switches)
  }

  claim if succeeds {
    has_customers(result.customers, result.sections, snapshot.customers)
  }

  claim if succeeds { has_marks(result.customers, snapshot.customers) }
  claim if succeeds { result.has_essentials() }

  if snapshot.sources.is_empty() { fail EmptyList { list: "sources" } }
  if snapshot.switches.is_empty() { fail EmptyList { list: "switches" } }
  if snapshot.customers.is_empty() { fail EmptyList { list: "customers" } }

  var network = Network {
    name: snapshot.name,
    wiring: Wiring.new(snapshot.sections.size + 1),
    customers: Customers.empty(),
    sections: numbered_sections(snapshot.sections),
  }

  network.add_sources(snapshot.sources)
  network.add_switches(snapshot.switches)
  network.add_joints(snapshot.joints)
  network.customers = Customers.new(network.sections, snapshot.customers)

  // Each list's first row is in the network.
  prove network.wires()[0] == source_wire(network.sections, snapshot.sources[0])
  prove network.devices[0] is :source(_)
  prove network.switches.get(snapshot.switches[0].id) is not none
  prove network.customers.services[0].customer < network.customers.count()
  network
}

fn Network.add_sources(edit self, sources: [snapshot.Source]) {
  claim if succeeds {
    @wires() == (old self).wires() + sources.map(source => source_wire(@sections, source))
  }

  var ids = Set<Text>()
  for index, source in sources {
    if not ids.add(source.id) {
      fail BadSnapshot { list: "sources", index, fault: :repeated_id }
    }

    @add_source(source) catch fault { fail BadSnapshot { list: "sources", index, fault } }
  }
}

fn Network.add_switches(edit self, switches: [snapshot.Switch]) {
  claim if succeeds { has_switches(self, old @devices.size, switches) }
  claim if succeeds {
    @wires() == (old self).wires() + switches.map(switch => switch_wire(@sections, switch))
  }

  for index, switch in switches {
    invariant has_switches(self, old @devices.size, switches[..index])
    invariant @wires()
      == (old self).wires() + switches[..index].map(switch => switch_wire(@sections, switch))

    @add_switch(switch) catch fault { fail BadSnapshot { list: "switches", index, fault } }
  }
}

fn Network.add_joints(edit self, joints: [snapshot.Joint]) {
  claim if succeeds {
    @wires() == (old self).wires() + joints.map(joint => joint_wire(@sections, joint))
  }

  for index, joint in joints {
    @add_joint(joint) catch fault { fail BadSnapshot { list: "joints", index, fault } }
  }
}

fn Network.add_source(edit self, source: snapshot.Source) {
  claim if succeeds {
    @wires() == (old self).wires() + [source_wire(@sections, source)]
  }

  section = @section(source.section) else fail Fault.unknown_section
  phases = chosen_phases(source.phases, section.phases)
  @add_link(:source(source.id), Link { from: grid, to: section.node }, phases, :closed)
}

fn Network.add_switch(edit self, switch: snapshot.Switch) {
  claim if succeeds {
    @wires() == (old self).wires() + [switch_wire(@sections, switch)]
  }

  if @switches.has(switch.id) { fail Fault.repeated_id }
  (link, phases) = @link_between(switch.from, switch.to, switch.phases)
  if Phase.all.any(phase => switch.poles.get(phase) is not none and not phases.has(phase)) {
    fail Fault.missing_pole
  }

  @add_link(:switch(switch.id), link, phases, switch.position, switch.poles)
  @switches[switch.id] = Switch { link: @wiring.links.size - 1, phases }
}

fn Network.add_joint(edit self, joint: snapshot.Joint) {
  claim if succeeds {
    @wires() == (old self).wires() + [joint_wire(@sections, joint)]
  }

  (link, phases) = @link_between(joint.from, joint.to, joint.phases)
  @add_link(:joint, link, phases, :closed)
}

fn Network.link_between(self, from_id: Str, to_id: Str, listed: Phases?) -> (Link, Phases) {
  from = @section(from_id) else fail Fault.unknown_section
  to = @section(to_id) else fail Fault.unknown_section
  if from == to { fail Fault.same_ends }
  (Link { from: from.node, to: to.node }, chosen_phases(listed, from.phases.shared_with(to.phases)))
}

fn Network.add_link(
  edit self,
  device: Device,
  link: Link,
  phases: Phases,
  position: Position,
  poles: Poles = Poles {},
) {
  proved require link.to != grid, (link.from == grid) == (device is :source(_))
  proved require if device is :source(_) { position == :closed and poles == Poles {} }
  claim @devices == old @devices + [device]
  claim @wires()
    == (old self).wires() + [wire_of(device, link.from, link.to, phases, position, poles)]

  @wiring.add(link)
  @devices.push(device)
  for phase in Phase.all {
    @positions_by_phase[Int(phase)].push(
      if phases.has(phase) { poles.get(phase) else position } else { :open }
    )
  }
}
