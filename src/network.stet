// A snapshot that has been checked and numbered for tracing. Nothing changes it once it's loaded.
//
// Each section is a node. So is the grid behind the sources, and each source is a link from there.
import system
import ./customers { Customers, Service }
import ./phases { Phase, Phases }
import ./snapshot { Name, Poles, Snapshot }
import ./supply { Position }
import ./wiring { Link, Wiring }

pub const grid = 0

pub type Network {
  pub readonly name: Text,
  pub readonly wiring: Wiring,
  pub readonly devices: List<Device> = [],  // what each link is
  pub readonly customers: Customers = Customers {},
  sections: Map<Text, Section> = Map(),
  switches: Map<Text, Switch> = Map(),

  // For each phase, the position of each link. A link is open on a phase that it doesn't have.
  positions_by_phase: [List<Position>; 3] = [[], [], []],
}
  claim @wiring.node_count() > grid and @devices.size == @wiring.links.size
  claim every positions in @positions_by_phase { positions.size == @devices.size }

  // Power comes in only through the sources, whose state is always known.
  claim every i, link in @wiring.links {
    link.to != grid and (link.from == grid) == (@devices[i] is :source(_))
  }
  claim every positions in @positions_by_phase {
    every i, device in @devices {
      if device is :source(_) { positions[i] != :unknown }
    }
  }

  // An id leads to a section of this network, or to the switch that has that id.
  claim every _, section in @sections { grid < section.node < @wiring.node_count() }
  claim every id, switch in @switches {
    switch.link < @devices.size and @devices[switch.link] is :switch(name) and name == id
  }

pub type Device = source(Name) | switch(Name) | joint
pub data Section { node: Size, phases: Phases }
pub data Switch { link: Size, phases: Phases }

pub fn Network.section(self, id: Str) -> Section? { @sections.get(id) }
pub fn Network.switch(self, id: Str) -> Switch? { @switches.get(id) }
pub fn Network.positions(self, phase: Phase) -> [Position] { @positions_by_phase[Int(phase)] }

// `list` and `index` say where the fault is in the file.
pub data BadSnapshot { list: Text, index: Size, fault: Fault }

pub type Fault = repeated_id | unknown_section | same_ends | missing_phase | missing_pole

table describe(fault: Fault) -> LogLine {
  :repeated_id     => "has the same id as an earlier one"
  :unknown_section => "names a section that isn't listed"
  :same_ends       => "has the same section at both ends"
  :missing_phase   => "needs a phase that its section doesn't carry"
  :missing_pole    => "gives a position for a pole that it doesn't have"
}

pub BadSnapshot is Shown {
  fn text(self) -> LogLine { "{system.unquoted_line(@list)}[{@index}] {describe(@fault)}" }
}

// Refuses a snapshot whose parts don't fit together, since a part that was skipped could be the one
// that makes a line live.
pub fn Network.new(snapshot: Snapshot) -> Network {
  var network = Network { name: snapshot.name, wiring: Wiring.new(snapshot.sections.size + 1) }
  for index, section in snapshot.sections {
    if network.sections.has(section.id) {
      fail BadSnapshot { list: "sections", index, fault: :repeated_id }
    }

    network.sections[section.id] = Section { node: index + 1, phases: section.phases }
  }

  var source_ids = Set<Text>()
  for index, source in snapshot.sources {
    if not source_ids.add(source.id) {
      fail BadSnapshot { list: "sources", index, fault: :repeated_id }
    }

    network.add_source(source) catch fault { fail BadSnapshot { list: "sources", index, fault } }
  }

  for index, switch in snapshot.switches {
    network.add_switch(switch) catch fault { fail BadSnapshot { list: "switches", index, fault } }
  }

  for index, joint in snapshot.joints {
    network.add_joint(joint) catch fault { fail BadSnapshot { list: "joints", index, fault } }
  }

  var numbers = Map<Text, Size>()
  for index, customer in snapshot.customers {
    network.add_customer(customer, edit numbers) catch fault {
      fail BadSnapshot { list: "customers", index, fault }
    }
  }

  network
}

fn Network.add_customer(edit self, customer: snapshot.Customer, edit numbers: Map<Text, Size>) {
  section = @section(customer.section) else fail Fault.unknown_section
  phases = chosen_phases(customer.phases, section.phases)
  number = numbers.get_or_insert(customer.id, @customers.count)
  @customers.services.push(Service { customer: number, node: section.node, phases })
  @customers.count = numbers.size
}

fn Network.add_source(edit self, source: snapshot.Source) {
  section = @section(source.section) else fail Fault.unknown_section
  phases = chosen_phases(source.phases, section.phases)
  @add_link(:source(source.id), Link { from: grid, to: section.node }, phases, :closed)
}

fn Network.add_switch(edit self, switch: snapshot.Switch) {
  if @switches.has(switch.id) { fail Fault.repeated_id }
  (link, phases) = @link_between(switch.from, switch.to, switch.phases)
  if Phase.all.any(phase => switch.poles.get(phase) is not none and not phases.has(phase)) {
    fail Fault.missing_pole
  }

  @add_link(:switch(switch.id), link, phases, switch.position, switch.poles)
  @switches[switch.id] = Switch { link: @wiring.links.size - 1, phases }
}

fn Network.add_joint(edit self, joint: snapshot.Joint) {
  (link, phases) = @link_between(joint.from, joint.to, joint.phases)
  @add_link(:joint, link, phases, :closed)
}

fn Network.link_between(self, from_id: Str, to_id: Str, listed: Phases?) -> (Link, Phases) {
  from = @section(from_id) else fail Fault.unknown_section
  to = @section(to_id) else fail Fault.unknown_section
  if from == to { fail Fault.same_ends }
  (Link { from: from.node, to: to.node }, chosen_phases(listed, from.phases.shared_with(to.phases)))
}

fn chosen_phases(listed: Phases?, carried: Phases) -> Phases {
  phases = listed else carried
  if phases == Phases {} or not carried.includes(phases) { fail Fault.missing_phase }
  phases
}

fn Network.add_link(
  edit self,
  device: Device,
  link: Link,
  phases: Phases,
  position: Position,
  poles: Poles = Poles {},
) {
  proved require link.to != grid, (link.from == grid) == (device is :source(_))
  proved require if device is :source(_) { position == :closed and poles == Poles {} }
  claim @devices == old @devices + [device]

  @wiring.add(link)
  @devices.push(device)
  for phase in Phase.all {
    @positions_by_phase[Int(phase)].push(
      if phases.has(phase) { poles.get(phase) else position } else { :open }
    )
  }
}
