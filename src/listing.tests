import json
import ./helpers {
  answer_to, close, crowded_town_json, customer_row, ids_in, marked, network_from, open,
  remaining_in, reply_to, town, town_json_with_customers, town_marking,
}
import ./question { ChangeRequest }

fn page_for(
  network: Network,
  changes: [ChangeRequest],
  asked: ListRequest = ListRequest {},
) -> Page {
  page(network, answer_to(network, changes).losses, asked)
}

fn describe_loss(loss: SectionLoss) -> Text {
  will = loss.will_lose.map(phases => "will {phases} ") else ""
  may = loss.may_lose.map(phases => "may {phases} ") else ""
  "{will}{may}at {loss.section}"
}

fn describe(found: Page) -> List<Text> {
  found.customers.map(entry => {
    more = entry.more_sections.map(count => ", and {count} more") else ""
    "{entry.id} {entry.risk.name}: {entry.sections.map(describe_loss).join(", ")}{more}"
  })
}

test "each affected customer is listed once, in order, with where they'd lose supply" {
  found = page_for(town(), [open("N1")])
  expect found.remaining == 0
    and describe(found) == [
      "bakery will_lose: will ABC at high-st",
      "clinic will_lose: will BC at high-st, will A at market",
      "crusher may_lose: may ABC at quarry",
      "farm will_lose: will B at farm-spur",
      "flat will_lose: will A at market",
    ]
}

// The ids on a page when N1 is opened, and how many remain.
fn ids_for(asked: ListRequest, critical: [Str] = []) -> Text {
  found = page_for(town_marking(critical), [open("N1")], asked)
  "{found.customers.map(entry => copy entry.id).join(" ")} +{found.remaining}"
}

test "a page begins after any name, and says how many remain" {
  expect ids_for(ListRequest { limit: 2 }) == "bakery clinic +3"
  expect ids_for(ListRequest { limit: 2, after: "clinic" }) == "crusher farm +1"
  expect ids_for(ListRequest { limit: 2, after: "farm" }) == "flat +0"
  expect ids_for(ListRequest { limit: 2, after: "d" }) == "farm flat +0"
  expect ids_for(ListRequest { limit: 2, after: each("flat", "zoo") }) == " +0"
}

test "a page has a hundred customers by default" {
  reply = reply_to(network_from(crowded_town_json()), [open("N2")], ListRequest {})
  expect ids_in(reply).size == 100 and remaining_in(reply) == 2903
}

test "a page can have just the customers in one count" {
  expect ids_for(ListRequest { limit: 2, only: :will_lose, after: "bakery" }) == "clinic farm +1"
  expect ids_for(ListRequest { only: :may_lose }) == "crusher +0"
}

test "a critical customer is first and has the mark, and nothing else changes" {
  network = town_marking(["clinic"])
  reply = reply_to(network, [open("N1")], ListRequest {})
  expect ids_in(reply) == ["clinic", "bakery", "crusher", "farm", "flat"]
  expect reply.count("is_critical") == 1 and reply.ends_with(`"remaining":0}}`)
  expect reply.contains(
    `"customers":{"affected":5,"will_lose":4,"may_lose":1},`
      + `"list":{"customers":[{"id":"clinic","is_critical":true,"risk":"will_lose","sections":[`
      + `{"section":"high-st","will_lose":"BC"},{"section":"market","will_lose":"A"}]},`
  )
  expect reply_to(network, [open("N1")]) == reply_to(town(), [open("N1")])
}

test "a customer is critical even if the marked row keeps its supply" {
  network = town([
    (`"clinic", "section": "market"`, `"clinic", "is_critical": true, "section": "market"`),
    (`"clinic", "section": "high-st"`, `"clinic", "is_critical": false, "section": "high-st"`),
  ])
  reply = reply_to(network, [open("N1", "B")], ListRequest {})
  expect ids_in(reply) == ["clinic", "bakery", "crusher", "farm"]
  expect reply.contains(
    `{"id":"clinic","is_critical":true,"risk":"will_lose",`
      + `"sections":[{"section":"high-st","will_lose":"B"}]}`
  )
}

test "a critical customer is only listed if they're affected" {
  network = town_marking(["ice-house"])
  expect reply_to(network, [open("N1")], ListRequest {})
    == reply_to(town(), [open("N1")], ListRequest {})
  expect reply_to(network, [open("S1")], ListRequest {}).ends_with(
    `"list":{"customers":[{"id":"ice-house","is_critical":true,"risk":"will_lose",`
      + `"sections":[{"section":"pier","will_lose":"ABC"}]}],"remaining":0}}`
  )
}

test "a critical customer with the last id is on the first page" {
  ids = List.filled_by(2999, i => "z{i.zero_pad(4)}")
  rows =
    ids.map(id => customer_row(id, "market", "A")) + [marked(customer_row("z2999", "market", "A"))]
  reply = reply_to(network_from(town_json_with_customers(rows)), [open("N2")], ListRequest {})
  expect ids_in(reply) == ["z2999", "clinic", "crusher", "flat"] + ids[..96]
  expect reply.ends_with(`"remaining":2903}}`)
}

test "a mark that's false or null changes nothing" {
  network = town([
    (`"flat",`, `"flat", "is_critical": false,`),
    (`"farm",`, `"farm", "is_critical": null,`),
  ])
  expect reply_to(network, [open("N1")], ListRequest {})
    == reply_to(town(), [open("N1")], ListRequest {})
}

test "critical customers come first whatever their risk, unless `only` leaves them out" {
  critical = ["flat", "crusher"]
  expect ids_for(ListRequest {}, critical) == "crusher flat bakery clinic farm +0"
  expect ids_for(ListRequest { limit: 1 }, critical) == "crusher +4"
  expect ids_for(ListRequest { only: :will_lose }, critical) == "flat bakery clinic farm +0"
  expect ids_for(ListRequest { only: :may_lose }, critical) == "crusher +0"
  expect page_for(town_marking(critical), [open("N1")]).customers[0].risk == :may_lose
}

test "a page goes on from the place in the list of the customer that `after` names" {
  (after, rest) = each(
    ("crusher", "flat bakery clinic farm +0"),
    ("flat", "bakery clinic farm +0"),
    ("bakery", "clinic farm +0"),
    ("clinic", "farm +0"),
    ("farm", " +0"),
  )
  expect ids_for(ListRequest { after: Name.of(after) }, ["flat", "crusher"]) == rest
}

test "a critical customer has a place even if the request doesn't select them" {
  expect ids_for(ListRequest { only: :will_lose, after: "crusher" }, ["flat", "crusher"])
    == "flat bakery clinic farm +0"
  expect ids_for(ListRequest { after: "ice-house" }, ["flat", "ice-house"])
    == "bakery clinic crusher farm +0"
}

test "a name that's before every id gives the whole list" {
  expect ids_for(ListRequest { after: "0" }, ["clinic"]) == "clinic bakery crusher farm flat +0"
  expect ids_for(ListRequest { after: "0", limit: 1 }, ["clinic"]) == "clinic +4"
}

test "a name that's nobody's id selects the later ids, with the critical ones first" {
  critical = ["flat", "crusher"]
  expect ids_for(ListRequest { after: "a" }, critical) == "crusher flat bakery clinic farm +0"
  expect ids_for(ListRequest { after: "crushe" }, critical) == "crusher flat farm +0"
  expect ids_for(ListRequest { after: "crusher2" }, critical) == "flat farm +0"
  expect ids_for(ListRequest { after: "zoo" }, critical) == " +0"
}

test "a real id is a place in the list, even if a made-up name led to it" {
  critical = ["bakery", "flat"]
  expect ids_for(ListRequest { after: "d" }) == "farm flat +0"
  expect ids_for(ListRequest { after: "d" }, critical) == "flat farm +0"
  expect ids_for(ListRequest { after: "flat" }, critical) == "clinic crusher farm +0"
  expect ids_for(ListRequest { after: "bakery" }, critical) == "flat clinic crusher farm +0"
  expect ids_for(ListRequest { after: "clinic" }, critical) == "crusher farm +0"
  expect ids_for(ListRequest { after: "ice-house" }, critical) == " +0"
}

test "more may remain after a critical customer than after the made-up name that led to them" {
  expect ids_for(ListRequest { limit: 1, after: "d" }, ["flat"]) == "flat +1"
  expect ids_for(ListRequest { limit: 1, after: "flat" }, ["flat"]) == "bakery +3"
}

test "only the phases and sections that are affected are given" {
  expect describe(page_for(town(), [open("N1", "B"), close("TIE", "A")])) == [
    "bakery will_lose: will B at high-st",
    "clinic will_lose: will B at high-st",
    "crusher may_lose: may B at quarry",
    "farm will_lose: will B at farm-spur",
  ]
}

test "a closed bypass keeps a customer off the list only if their supply is certain" {
  bypass = (
    `{"id": "Q1"`,
    `{"id": "F2", "from": "high-st", "to": "farm-spur", "position": "closed"}, {"id": "Q1"`,
  )
  network = town([bypass, (`"high-st", "position": "closed"`, `"high-st", "position": "unknown"`)])
  expect answer_to(network, [open("F1")]).customers
    == Counts { affected: 1, will_lose: 0, may_lose: 1 }
  expect describe(page_for(network, [open("F1")])) == ["farm may_lose: may B at farm-spur"]

  expect answer_to(town([bypass]), [open("F1")]).customers.affected == 0
  expect page_for(town([bypass]), [open("F1")]).customers.is_empty()
}

test "a customer's rows at one section are one, which may have both kinds of loss" {
  network = network_from(
    town_json_with_customers(
      [customer_row("clinic", "quarry", "C"), customer_row("clinic", "quarry", "A")],
      [(`"unknown"`, `"unknown", "poles": {"B": "closed"}`)],
    )
  )
  expect describe(page_for(network, [open("N2")])) == [
    "clinic will_lose: will A at market, may AC at quarry",
    "crusher will_lose: will B may AC at quarry",
    "flat will_lose: will A at market",
  ]
  expect page_for(network, [open("N2")], ListRequest { only: :may_lose })
    == Page { customers: [], remaining: 0 }
}

// The last lamp is joined to the market, and the others to the quarry.
fn town_with_lamps(count: Size) -> Network {
  lamps = List.filled_by(count, i => "lamp-{(count - i).zero_pad(2)}")
  sections = lamps.map(id => json.object().put("id", id).finish())
  joints = lamps.map(id => {
    json.object()
      .put("from", id)
      .put("to", if id == lamps[0] { "market" } else { "quarry" })
      .finish()
  })

  network_from(town_json_with_customers(lamps.map(id => customer_row("Streetlights", id, "A")), [
    (`"sections": [`, `"sections": [` + sections.join(",") + ","),
    (`"joints": [`, `"joints": [` + joints.join(",") + ","),
  ]))
}

test "sections with a sure loss come first, and only ten are given" {
  unsure = List.filled_by(9, i => "may A at lamp-0{i + 1}").join(", ")
  (count, more) = each((10, ""), (11, ", and 1 more"), (12, ", and 2 more"))
  found = page_for(town_with_lamps(count), [open("N2")], ListRequest { limit: 1 })
  expect describe(found) == ["Streetlights will_lose: will A at lamp-{count}, {unsure}{more}"]
  expect found.remaining == 3
}
