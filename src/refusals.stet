// The reasons why a request isn't answered, and the replies that give them.
import json { Json }
import ./snapshot { Name }

pub type Reason =
  | bad_request
  | too_many_changes
  | unknown_section
  | unknown_switch
  | unknown_pole
  | repeated_pole
  | busy
  | needs_padding

pub data Refusal { reason: Reason, detail: Text }

pub data ErrorReply is Json { reply_to: Name, error: Reason, detail: Text }
pub data PaddingReply is Json { reply_to: Name, error: Reason = :needs_padding, min_size: Int }

pub fn error_reply(id: Name, error: Reason, detail: Str) -> Text {
  json.encode(ErrorReply { reply_to: id, error, detail: detail.first_bytes(200) })
}

pub fn busy_reply(id: Name) -> Text {
  claim any sent: ErrorReply {
    json.spells(result, sent) and sent.reply_to == id and sent.error == :busy
  }

  error_reply(id, :busy, "ask again later")
}
