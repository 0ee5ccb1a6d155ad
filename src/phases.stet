// The three conductors that carry supply, and sets of them.
import json { Json }

pub table Phase | letter: Str {
  a             | "A"
  b             | "B"
  c             | "C"
}

pub Phase is Json {
  a as "A"
  b as "B"
  c as "C"
}

// A set of phases. It's written as their letters, as in "AC".
pub data Phases { a: Bool = false, b: Bool = false, c: Bool = false }

pub const all_phases = Phases { a: true, b: true, c: true }

pub fn Phases.has(self, phase: Phase) -> Bool {
  match phase {
    :a => @a
    :b => @b
    :c => @c
  }
}

pub fn Phases.add(edit self, phase: Phase) {
  match phase {
    :a => @a = true
    :b => @b = true
    :c => @c = true
  }
}

pub fn Phases.list(self) -> List<Phase> {
  claim every phase: Phase { result.has(phase) == @has(phase) }

  Phase.all.filter(phase => @has(phase))
}

pub fn Phases.shared_with(self, other: Phases) -> Phases {
  Phases { a: @a and other.a, b: @b and other.b, c: @c and other.c }
}

pub fn Phases.joined_with(self, other: Phases) -> Phases {
  Phases { a: @a or other.a, b: @b or other.b, c: @c or other.c }
}

pub fn Phases.except(self, other: Phases) -> Phases {
  Phases { a: @a and not other.a, b: @b and not other.b, c: @c and not other.c }
}

pub fn Phases.overlaps(self, other: Phases) -> Bool {
  claim result == any phase: Phase { @has(phase) and other.has(phase) }

  @shared_with(other) != Phases {}
}

pub fn Phases.includes(self, other: Phases) -> Bool { @shared_with(other) == other }

pub Phases is Shown {
  fn text(self) -> Text { @list().map(phase => phase.letter).join("") }
}

pub Phases is FromText {
  misfit = "must be one or more of the letters A, B and C"

  fn read(text: Str) -> Phases? {
    phases = Phases { a: text.has('A'), b: text.has('B'), c: text.has('C') }
    if not text.is_empty() and text.size == phases.list().size { phases } else { none }
  }
}

expect Phases.read("CA") == Phases { a: true, c: true }
expect "{all_phases}" == "ABC"

test "only distinct letters of phases are read" {
  expect Phases.read(each("", "AA", "a", "AD", "A B", "ABCA")) is none
}
