// The snapshot file, as the operator writes it. network.stet checks that its parts fit together.
import json { Json }
import ./phases { Phase, Phases, all_phases }
import ./supply { Position }

// These limits keep a name short in JSON too, so that a reply has room for it.
pub type Name = Text
  where 1 <= it.size <= 64 and not it.has_controls(),
    "must be 1 to 64 bytes, with no control characters"

pub data Snapshot is Json {
  name: Name,
  sections: List<Section>,
  sources: List<Source>,
  switches: List<Switch>,
  joints: List<Joint> = [],
  customers: List<Customer>,
}

pub data Section { id: Name, phases: Phases = all_phases }

// A source, a switch or a joint that doesn't list its phases has all that its sections share.
pub data Source { id: Name, section: Name, phases: Phases? = none }

pub data Switch {
  id: Name,
  from: Name,
  to: Name,
  position: Position,
  phases: Phases? = none,
  poles: Poles = Poles {},
}

// The position of each pole that differs from the rest of its switch, such as one blown fuse.
pub data Poles { a: Position? = none, b: Position? = none, c: Position? = none }

pub Poles is Json {
  a as "A"
  b as "B"
  c as "C"

  // A null may be a lost reading, so it mustn't pass for a pole that's the same as its switch.
  null_is_none = false
}

pub fn Poles.get(self, phase: Phase) -> Position? {
  match phase {
    :a => @a
    :b => @b
    :c => @c
  }
}

// A permanent connection between two sections.
pub data Joint { from: Name, to: Name, phases: Phases? = none }

// A stray space would make two customers of one, and there's no telling what was meant.
pub type CustomerId = Name
  where not it.starts_with(" ") and not it.ends_with(" "), "must not begin or end with a space"

// Rows with the same id are one customer, who takes supply in several places or on several phases.
// They're critical if any of their rows says so.
pub data Customer { id: CustomerId, section: Name, phases: Phases, is_critical: Bool? = none }
