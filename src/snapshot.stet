// The snapshot file, as the operator writes it. network.stet checks that its parts fit together.
import json { Json }
import ./phases { Phases, all_phases }

// These limits keep a name short in JSON too, so that a reply has room for it.
pub type Name = Text
  where 1 <= it.size <= 64 and it.bytes.all(byte => byte >= ' '),
    "must be 1 to 64 bytes, with no control characters"

pub data Snapshot is Json { name: Name, sections: List<Section> }

pub data Section { id: Name, phases: Phases = all_phases }
