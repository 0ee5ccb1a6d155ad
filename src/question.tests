import ./helpers { close, open, request_for, town }

fn question_for(changes: [ChangeRequest]) -> Question { Question.new(town(), request_for(changes)) }

test "a change without phases moves every pole that its switch has" {
  expect question_for([open("F1"), close("TIE")]).changes.map(change => "{change.phases}")
    == ["B", "ABC"]
}

test "a change has to name a switch, and poles that it has" {
  expect question_for([open("N1"), open("N9")]) fails Refusal {
    reason: :unknown_switch,
    detail: "N9",
  }

  expect question_for([open("north")]) fails Refusal { reason: :unknown_switch, .. }
  expect question_for([open("F1", "AB")]) fails Refusal { reason: :unknown_pole, detail: "F1" }
}

test "a request moves each pole at most once" {
  expect question_for([open("N1"), close("N1", "C")]) fails Refusal {
    reason: :repeated_pole,
    detail: "N1",
  }

  expect question_for([open("N1", "AB"), close("N1", "C")]).changes.size == 2
}

test "a request with too many changes is refused" {
  expect question_for(List.filled(65, open("N1"))) fails Refusal { reason: :too_many_changes, .. }
}
