import ./helpers { town }
import ./protocol { respond }

test "a short request from another machine is told how far to pad, and is then answered" {
  request = `{"id":"1","section":"pier"}`
  reply = respond(town(), "1", request)
  note = limit_growth(reply, "1", request.size) else panic("no note")
  expect note.starts_with(`{"reply_to":"1","error":"needs_padding","min_size":`)

  min_size = json.decode<PaddingReply>(note).min_size
  padded = request.pad_end(min_size)
  expect limit_growth(respond(town(), "1", padded), "1", padded.size) == reply
  expect limit_growth(reply, "1", min_size - 1) == note
}

test "a datagram that's too short even for that gets nothing" {
  expect limit_growth(respond(town(), "1", `{"id":"1"}`), "1", 10) is none
}
