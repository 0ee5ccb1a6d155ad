// Limits what's sent to another machine by the size of its request, which it may pad.
import json
import ./fitting { max_datagram_size }
import ./refusals { PaddingReply }
import ./snapshot { Name }

// A sender's address can be forged, so a server whose replies are much larger than its requests can
// be used to flood someone else.
pub const max_growth = 3

// How many bytes a page may fill its reply to.
pub fn room_for(request_size: Size, is_remote: Bool) -> Size {
  if is_remote { min(max_growth * request_size, max_datagram_size) } else { max_datagram_size }
}

// Returns what may be sent to another machine for a request of this size. That's the reply if it's
// small enough, and otherwise a note of how large the request has to be.
pub fn limit_growth(take reply: Text, id: Name, request_size: Size) -> Text? {
  claim if result is some(text) { text.size <= max_growth * request_size }
  claim if reply.size <= max_growth * request_size { result == reply }
  claim if result is some(text) and text != reply {
    any note: PaddingReply {
      json.spells(text, note) and note.reply_to == id and max_growth * note.min_size >= reply.size
    }
  }

  if reply.size <= max_growth * request_size { return reply }
  note = json.encode(PaddingReply { reply_to: id, min_size: reply.size.ceil_div(max_growth) })
  if note.size <= max_growth * request_size { note } else { none }
}
