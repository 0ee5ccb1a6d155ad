// Turns one request's datagram into its reply. Both are JSON, as README.md describes.
part protocol_terms

import json { Json }
import ./changes { move_poles_once }
import ./fitting { Encoded, Reply, gives_way_to_page, is_sent_as, listed_count, reply_is_too_large }
import ./listing
import ./loops { are_listed_once, are_switches }
import ./network { Network }
import ./padding { room_for }
import ./question { Question, Request }
import ./refusals { ErrorReply, error_reply }
import ./snapshot { Name }
import ./study { Answer }

data Envelope is Json { id: Name }

// Returns none if the datagram isn't a request. No reply has an `id`, so two servers can't be made
// to answer each other forever.
pub fn request_id(datagram: [u8]) -> Name? {
  json.decode<Envelope>(datagram).id catch _ { none }
}

// `is_remote` says that the datagram came from another machine, whose pages may have to be shorter.
pub fn respond(network: Network, id: Name, datagram: [u8], is_remote: Bool = false) -> Text
    uses nothing {
  // That the shortest form of a reply fits in a datagram is only tested.
  claim never panics except [reply_is_too_large]

  // A request that can be looked up is sent its answer, and any other is refused as a whole.
  claim if json.decode_strict<Request>(datagram) returns request
      and Question.new(network, request) returns question {
    result == answer_reply(network, id, request, question, datagram.size, is_remote).text
  } else {
    any sent: ErrorReply { json.spells(result, sent) and sent.reply_to == id }
  }

  // A misspelled field is refused, since skipping it would answer a different question.
  request = json.decode_strict<Request>(datagram) catch e {
    return error_reply(id, :bad_request, "{e}")
  }

  question = Question.new(network, request) catch refusal {
    return error_reply(id, refusal.reason, refusal.detail)
  }

  answer_reply(network, id, request, question, datagram.size, is_remote).text
}

// The rules' numbers are those in NOTES.md.
fn answer_reply(
  network: Network,
  id: Name,
  request: Request,
  question: Question,
  request_size: Size,
  is_remote: Bool,
) -> Encoded {
  proved require question.section.node < network.wiring.node_count()
  proved require are_switches(network, question.changes), move_poles_once(question.changes)
  claim never panics except [reply_is_too_large]

  // It has the answer and any page, less only what it says was left out.
  claim result.text == json.encode(result.reply)
  claim is_reply_for(network, id, request, study.answer(network, question), result.reply)

  // Another machine only ever needs more padding for a page's first customer.
  claim if is_remote and listed_count(result.reply) > 1 { result.text.size <= 3 * request_size }

  // Rule 13: a page that the datagram shortens has half of it, if cutting can give it that.
  claim if is_short_page(request, result.reply)
      and (not is_remote or request_size >= full_padding) {
    gives_way_to_page(result.reply)
  }

  // Rule 8: no two loops differ only in their phases, unless names were cut.
  claim if result.reply.lists_cut_to is none { are_listed_once(result.reply.loops) }

  answer = study.answer(network, question)
  reply = Reply {
    reply_to: id,
    snapshot: network.name,
    section: request.section,
    phases: answer.phases,
    loops: answer.loops,
    customers: answer.customers,
  }

  page = request.list.map(asked => listing.page(network, answer.losses, asked))
  reply.fitted(page, room_for(request_size, is_remote))
}

// README.md tells displays to pad this far for a list, so that its pages are full from anywhere.
pub proof fn full_padding_is_enough(network: Network, id: Name, datagram: [u8]) {
  require datagram.size >= full_padding
  claim if respond(network, id, datagram, true) returns remote
      and respond(network, id, datagram, false) returns local {
    remote == local
  }
}
