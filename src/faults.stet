// Why a snapshot is refused, though it could be read as JSON.
import system

// `list` and `index` say where the fault is in the file.
pub data BadSnapshot { list: Text, index: Size, fault: Fault }

pub type Fault = repeated_id | unknown_section | same_ends | missing_phase | missing_pole

table describe(fault: Fault) -> LogLine {
  :repeated_id     => "has the same id as an earlier one"
  :unknown_section => "names a section that isn't listed"
  :same_ends       => "has the same section at both ends"
  :missing_phase   => "needs a phase that its section doesn't carry"
  :missing_pole    => "gives a position for a pole that it doesn't have"
}

pub BadSnapshot is Shown {
  fn text(self) -> LogLine { "{system.unquoted_line(@list)}[{@index}] {describe(@fault)}" }
}

pub data EmptyList { list: Text }

pub EmptyList is Shown {
  fn text(self) -> LogLine {
    "{system.unquoted_line(@list)} is empty, and needs at least one row"
  }
}

expect "{BadSnapshot { list: "joints", index: 0, fault: :same_ends }}"
  == "joints[0] has the same section at both ends"
