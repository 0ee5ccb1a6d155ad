// Numbers a snapshot's sections as nodes. The grid behind the sources is a node too.
import ./faults { BadSnapshot, Fault }
import ./phases { Phases }
import ./snapshot

pub const grid = 0

pub data Section { node: Size, phases: Phases } where node != grid

// Each section, by its id.
pub type Sections = Map<Text, Section>

pub fn numbered_sections(sections: [snapshot.Section]) -> Sections {
  claim if succeeds { has_sections(result, sections) }
  claim if succeeds { are_numbered(result) and result.size == sections.size }

  var by_id = Sections()
  for index, section in sections {
    if by_id.has(section.id) {
      fail BadSnapshot { list: "sections", index, fault: :repeated_id }
    }

    by_id[section.id] = Section { node: index + 1, phases: section.phases }
  }

  by_id
}

// The phases that a row lists, which its sections have to carry, or else all that they do.
pub fn chosen_phases(listed: Phases?, carried: Phases) -> Phases {
  phases = listed else carried
  if phases == Phases {} or not carried.includes(phases) { fail Fault.missing_phase }
  phases
}

// Each section has a node of its own, and no other id is a section's.
pub spec fn has_sections(by_id: Sections, sections: [snapshot.Section]) -> Bool {
  (every i, listed in sections {
    by_id.get(listed.id) is some(section)
      and section.node == i + 1
      and section.phases == listed.phases
  })
    and every id, section in by_id {
      1 <= section.node <= sections.size and sections[section.node - 1].id == id
    }
}

pub spec fn are_numbered(by_id: Sections) -> Bool {
  every at, entry in by_id.entry_list() { entry.value.node == at + 1 }
}

pub spec fn id_at(by_id: Sections, node: Int) -> Str {
  if 1 <= node <= by_id.size { by_id.key_at(node - 1) } else { "" }
}
