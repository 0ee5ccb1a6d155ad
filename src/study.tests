import ./helpers { answer_to, close, open, town }
import ./phases { all_phases }

test "only the phases that a section carries are answered" {
  expect answer_to(town(), section: "farm-spur").phases.map(given => given.phase) == [:b]
}

test "a switch may share its id with a source or a section" {
  network = town([(`"N1"`, `"north"`), (`"N2"`, `"market"`)])
  made = NewLoop {
    closed_by: "TIE",
    phases: all_phases,
    is_certain: true,
    sources: ["north", "south"],
    switches: ["market", "north", "S1"],
  }

  expect answer_to(network, [close("TIE")]).loops == [made]
  expect answer_to(network, [open("market")]).customers
    == Counts { affected: 3, will_lose: 2, may_lose: 1 }
}
