import ./helpers { customer_row, marked, small_network }

fn customer_rows(rows: [(Str, Str, Str)]) -> Text {
  rows.map(((id, section, letters)) => customer_row(id, section, letters)).join(",")
}

test "customers are numbered in the order of their ids' bytes" {
  ids = ["\u{1f600}", "b", "é", "a9", "\u{ff5e}", "a10", "Z", "a", "b"]
  expect small_network(customers: customer_rows(ids.map(id => (id, "c", "C")))).customers.ids
    == ["Z", "a", "a10", "a9", "b", "é", "\u{ff5e}", "\u{1f600}"]
}

test "a customer's services are together, in the order of their sections' ids" {
  network = small_network(customers: customer_rows([
    ("bob", "c", "C"),
    ("bob", "abc", "A"),
    ("ann", "c", "C"),
    ("bob", "ab", "B"),
    ("cy", "ab", "A"),
    ("bob", "abc", "BC"),
  ]))
  found = network.customers.services_of(1)
  expect found.map(service => "{network.section_id(service.node)} {service.phases}")
    == ["ab B", "abc A", "abc BC", "c C"]
  expect network.customers.services_of(each(0, 2)).size == 1
}

test "a customer is critical if any of their rows says true" {
  values = ["true", "false", "null"]
  (first, second) = (each(values), each(values))
  rows = [
    customer_row("cy", "c", "C"),
    marked(customer_row("bob", "c", "C"), first),
    customer_row("bob", "abc", "A"),
    customer_row("ann", "c", "C"),
    marked(customer_row("bob", "ab", "B"), second),
  ]
  expect small_network(customers: rows.join(",")).customers.is_critical
    == [false, first == "true" or second == "true", false]
}

test "a customer's bad row is named by its place in the file" {
  expect small_network(customers: customer_rows([
    ("bob", "c", "C"),
    ("cy", "x", "A"),
    ("ann", "x", "A"),
  ])) fails BadSnapshot { index: 1, .. }
}

test "a customer that doesn't fit is refused" {
  expect small_network(customers: `{"id":"ann","section":"x","phases":"A"}`) fails BadSnapshot {
    list: "customers",
    fault: :unknown_section,
    ..,
  }

  expect small_network(customers: `{"id":"ann","section":"c","phases":"AC"}`) fails BadSnapshot {
    fault: :missing_phase,
    ..,
  }
}
