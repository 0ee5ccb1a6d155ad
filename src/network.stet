// A snapshot that has been checked and numbered for tracing. Nothing changes it once it's loaded.
import ./phases { Phases }
import ./snapshot { Snapshot }

pub type Network { pub readonly name: Text, sections: Map<Text, Section> }

pub data Section { phases: Phases }

pub type BadSnapshot = repeated_id(Text)

pub BadSnapshot is Shown {
  fn text(self) -> LogLine {
    match self {
      :repeated_id(id) => "the id {id} is used twice"
    }
  }
}

pub fn Network.new(snapshot: Snapshot) -> Network {
  var sections = Map<Text, Section>()
  for section in snapshot.sections {
    if sections.has(section.id) { fail BadSnapshot.repeated_id(section.id) }
    sections[section.id] = Section { phases: section.phases }
  }

  Network { name: snapshot.name, sections }
}

pub fn Network.section(self, id: Str) -> Section? { @sections.get(id) }
