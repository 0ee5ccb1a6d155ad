import ./helpers { close, ids_in, open, reply_to, request_for, town }
import ./question { ChangeRequest }

test "a damaged request gets a reply that isn't itself a request" (at: u8, byte: u8) {
  var datagram = copy `{"id":"1","section":"market","changes":[{"switch":"N1","action":"open","phases":"AB"}]}`.bytes
  datagram[at % datagram.size] = byte
  if request_id(datagram) is some(id) {
    reply = respond(town(), id, datagram)
    expect reply.starts_with(`{"reply_to":`) and request_id(reply) is none
  }
}

// Asks about the town with `list` written as it is, so it needn't be a valid one.
fn reply_to_raw_list(list: Str, changes: [ChangeRequest] = [open("N1")]) -> Text {
  request = json.encode(request_for(changes))
  respond(town(), "1", request[..request.size - 1] + `,"list":` + list + "}")
}

test "a reply with a list is the usual one, and a page" {
  usual = reply_to(town(), [open("N1")])
  expect usual.ends_with(`"customers":{"affected":5,"will_lose":4,"may_lose":1}}`)
  expect reply_to_raw_list("null") == usual
  expect reply_to_raw_list(`{"limit":2,"after":"bakery"}`)
    == usual[..usual.size - 1]
      + `,"list":{"customers":[{"id":"clinic","risk":"will_lose","sections":[`
      + `{"section":"high-st","will_lose":"BC"},{"section":"market","will_lose":"A"}]},`
      + `{"id":"crusher","risk":"may_lose","sections":[{"section":"quarry","may_lose":"ABC"}]}],`
      + `"remaining":2}}`
}

test "a null in a list is as if it were left out" {
  expect reply_to_raw_list(`{"limit":null,"only":null,"after":null}`) == reply_to_raw_list("\{}")
  expect reply_to_raw_list(`{"after":null}`, changes: [])
    .ends_with(`"list":{"customers":[],"remaining":0}}`)
}

const bad_request = `{"reply_to":"1","error":"bad_request"`

test "any other value or field in a list is a bad request" {
  list = each(
    `{"limit":0}`,
    `{"limit":1001}`,
    `{"limit":-1}`,
    `{"limit":1.5}`,
    `{"limit":"5"}`,
    `{"only":"safe"}`,
    `{"only":0}`,
    `{"only":{"will_lose":null}}`,
    `{"only":["will_lose"]}`,
    `{"after":""}`,
    `{"after":7}`,
    `{"after":"a\n"}`,
    `{"page":2}`,
    `{"page":null}`,
    `{"limit":1,"limit":2}`,
    `true`,
    `[]`,
    `[1,null,null]`,
    `""`,
  )
  expect reply_to_raw_list(list).starts_with(bad_request)
}

test "a refusal has no list" {
  expect reply_to_raw_list("\{}", changes: [open("N9")])
    == `{"reply_to":"1","error":"unknown_switch","detail":"N9"}`
}

test "a limit is written in plain digits" {
  expect reply_to_raw_list(each(`{"limit":100.0}`, `{"limit":1e2}`)).starts_with(bad_request)
  expect ids_in(reply_to_raw_list(`{"limit":100}`)).size == 5
}

test "a request's changes can't be null" {
  expect respond(town(), "1", `{"id":"1","section":"market","changes":null}`)
    .starts_with(bad_request)
}

test "a refusal names the switch or the limit that's at fault" {
  expect reply_to(town(), [open("F1", "A")])
    == `{"reply_to":"1","error":"unknown_pole","detail":"F1"}`
  expect reply_to(town(), [open("N1"), close("N1", "C")])
    == `{"reply_to":"1","error":"repeated_pole","detail":"N1"}`
  expect reply_to(town(), List.filled(65, open("N9")))
    == `{"reply_to":"1","error":"too_many_changes","detail":"the limit is 64"}`
}

test "a request's first fault is the one that's reported" {
  expect reply_to(town(), [open("N9"), open("F1", "A")])
    == `{"reply_to":"1","error":"unknown_switch","detail":"N9"}`
  expect reply_to(town(), [open("F1", "A"), open("N9")])
    == `{"reply_to":"1","error":"unknown_pole","detail":"F1"}`
  expect reply_to(town(), List.filled(65, open("N9")), section: "low-st")
    == `{"reply_to":"1","error":"unknown_section","detail":"low-st"}`
}
