import ./helpers { answer_to, close, open, town }
import ./question { ChangeRequest }

// Returns how many customers will lose supply, and how many more may.
fn losses(network: Network, changes: [ChangeRequest]) -> (Size, Size) {
  counts = answer_to(network, changes).customers
  expect counts.affected == counts.will_lose + counts.may_lose
  (counts.will_lose, counts.may_lose)
}

test "a customer is counted once, however many phases and sections they use" {
  expect losses(town(), [open("N1")]) == (4, 1)
}

test "only the customers who take a lost phase are counted" {
  expect losses(town(), [open("N1", "A")]) == (3, 1)
  expect losses(town(), [open("N1", "C")]) == (2, 1)
  expect losses(town(), [open("N2", "C")]) == (0, 1)
}

test "customers are counted wherever they are, and not just at the section asked about" {
  expect losses(town(), [open("S1")]) == (1, 0)
}

test "a customer who will lose one phase and may lose another is counted as one who will" {
  network = town([(`"unknown"`, `"unknown", "poles": {"C": "closed"}`)])
  expect losses(network, [open("Q1")]) == (1, 0)
}

test "nobody is affected by no change, by a transfer, or if they had no supply" {
  expect losses(town(), []) == (0, 0)
  expect losses(town(), [open("N1"), close("TIE")]) == (0, 0)
  expect losses(town([(`"unknown"`, `"open"`)]), [open("N2", "B")]) == (0, 0)
}

test "customers whose only route is left alone aren't counted, though it has an unknown switch" {
  // A second switch leads to the farm. Only the farm is beyond F1, however F2 stands.
  second = `{"id": "F2", "from": "high-st", "to": "farm-spur", "position": "unknown"}, `
  network = town([
    (`"to": "high-st", "position": "closed"`, `"to": "high-st", "position": "unknown"`),
    (`{"id": "Q1"`, second + `{"id": "Q1"`),
  ])
  expect losses(network, [open("F1")]) == (0, 1)
}
