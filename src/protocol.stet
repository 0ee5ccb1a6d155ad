// Turns one request's datagram into its reply. Both are JSON, as README.md describes.
part protocol_terms

import json { Json }
import ./fitting { Reply, is_sent_as, listed_count, max_datagram_size, reply_is_too_large }
import ./listing
import ./loops { NewLoop, are_listed_once }
import ./network { Network }
import ./padding { room_for }
import ./question { Question, Request }
import ./refusals { ErrorReply, error_reply }
import ./snapshot { Name }
import ./sources { Feed }
import ./study { Answer, PhaseAnswer }

data Envelope is Json { id: Name }

// Returns none if the datagram isn't a request. No reply has an `id`, so two servers can't be made
// to answer each other forever.
pub fn request_id(datagram: [u8]) -> Name? {
  json.decode<Envelope>(datagram).id catch _ { none }
}

// `is_remote` says that the datagram came from another machine, whose pages may have to be shorter.
pub fn respond(network: Network, id: Name, datagram: [u8], is_remote: Bool = false) -> Text
    uses nothing {
  // That the shortest form of a reply fits in a datagram is only tested.
  claim never panics except [reply_is_too_large]

  // A request that can be looked up is sent its answer, and any other is refused as a whole. If the
  // datagram's size shortens a page, the rest takes at most half of it, or can't be cut further.
  claim if json.decode_strict<Request>(datagram) returns request
      and Question.new(network, request) returns question {
    answer = study.answer(network, question)
    any sent: Reply {
      result == json.encode(sent)
        and is_reply_for(network, id, request, answer, sent)
        and (not is_remote or result.size <= 3 * datagram.size or listed_count(sent) <= 1)
        and (if is_short_page(request, sent) and (not is_remote or datagram.size >= 21_836) {
          2 * json.encode(Reply { ..sent, list: none }).size <= 65_507 or sent.lists_cut_to == 0
        })
        and if sent.lists_cut_to is none { are_listed_once(sent.loops) }
    }
  } else {
    any sent: ErrorReply { json.spells(result, sent) and sent.reply_to == id }
  }

  // A misspelled field is refused, since skipping it would answer a different question.
  request = json.decode_strict<Request>(datagram) catch e {
    return error_reply(id, :bad_request, "{e}")
  }

  question = Question.new(network, request) catch refusal {
    return error_reply(id, refusal.reason, refusal.detail)
  }

  answer = study.answer(network, question)
  reply = Reply {
    reply_to: id,
    snapshot: network.name,
    section: request.section,
    phases: answer.phases,
    loops: answer.loops,
    customers: answer.customers,
  }

  page = request.list.map(asked => listing.page(network, answer.losses, asked))
  reply.fitted(page, room_for(datagram.size, is_remote)).text
}

// README.md tells displays to pad this far for a list, so that its pages are full from anywhere.
pub proof fn full_padding_is_enough(network: Network, id: Name, datagram: [u8]) {
  require datagram.size >= 21_836
  claim if respond(network, id, datagram, true) returns remote
      and respond(network, id, datagram, false) returns local {
    remote == local
  }
}
