// feeder-trace --listen HOST:PORT --snapshot FILE
//
// A UDP server that says what feeds a section of power line, and who would lose supply if certain
// switches changed.

import cli
import cores
import io
import json
import net
import serving
import tasks
import ./fitting { max_datagram_size }
import ./network { Network }
import ./padding
import ./protocol
import ./refusals
import ./snapshot { Snapshot }
import ./turns { Turns, in_turn }

// The limits in package.stet rule out any other way to send, so it can't operate equipment.
claim never uses Udp.reply except [handle_datagram]

// No answer comes from a network that has lost all of its sources, switches or customers.
claim before protocol.respond(network, _, _, _) { network.has_essentials() }

// A request that isn't answered by then is told that the server is busy.
const time_limit = 30s

data Options is cli.Cli {
  listen: net.Address,  // where displays send their requests
  snapshot: cli.File,   // the network to trace, as JSON
}

data Datagram { sender: net.Peer, bytes: List<u8> }

fn next_datagram(socket: net.Socket) -> tasks.Next<Datagram> {
  var bytes = List<u8>()
  match Udp.receive(socket, edit bytes, max_datagram_size) {
    :ok(_, sender) => :ok(Datagram { sender, bytes })
    :refused | :timed_out => :not_yet
    :closed | :canceled | :malformed => :done
  }
}

fn is_on_this_machine(sender: net.Peer) -> Bool {
  sender.endpoint() is some(endpoint) and endpoint.address.unmapped().scope() == :loopback
}

// Whether `bytes` were written while handling this datagram, and not kept from another.
spec fn is_own_reply(bytes: [u8]) -> Bool {
  (any protocol.respond(_, _, _, _) returned text { bytes == text.bytes })
    or any refusals.busy_reply(_) returned text { bytes == text.bytes }
}

spec fn is_own_id(id: Str) -> Bool {
  any protocol.request_id(_) returned some(found) { id == found }
}

fn handle_datagram(socket: net.Socket, network: Network, datagram: Datagram) {
  proved require network.has_essentials()
  claim before Udp.reply(_, to, bytes) {
    is_on_this_machine(to) or bytes.size <= 3 * datagram.bytes.size
  }

  claim before padding.limit_growth(_, _, size) { size == datagram.bytes.size }

  // It sends one reply at most, to whoever asked, and works that out from their datagram alone.
  claim Udp.reply.calls.size <= 1
  claim before Udp.reply(_, to, _) { to == datagram.sender }
  claim before protocol.respond(traced, _, asked, is_limited) {
    identical(traced, network)
      and asked == datagram.bytes
      and is_limited == not is_on_this_machine(datagram.sender)
  }

  // A display matches replies to questions by their id, so each carries this datagram's.
  claim before protocol.request_id(asked) { asked == datagram.bytes }
  claim before protocol.respond(_, id, _, _) { is_own_id(id) }
  claim before refusals.busy_reply(id) { is_own_id(id) }
  claim before padding.limit_growth(_, id, _) { is_own_id(id) }

  claim before padding.limit_growth(reply, _, _) { is_own_reply(reply.bytes) }
  claim before Udp.reply(_, _, bytes) {
    is_own_reply(bytes)
      or any padding.limit_growth(_, _, _) returned some(text) { bytes == text.bytes }
  }

  id = protocol.request_id(datagram.bytes) else return
  endpoint = datagram.sender.endpoint() else panic("a UDP sender has an address")
  is_remote = not is_on_this_machine(datagram.sender)
  answer = tasks.limit_waits(time_limit, () => {
    in_turn(
      endpoint.address,
      () => cores.compute(() => protocol.respond(network, id, datagram.bytes, is_remote)),
    )
  })

  var reply = answer else refusals.busy_reply(id)
  if is_remote {
    reply = padding.limit_growth(reply, id, datagram.bytes.size) else return
  }

  // A display asks again if its reply is lost.
  _ = Udp.reply(socket, datagram.sender, reply)
}

// Gives each datagram a task of its own. Returns true if it was canceled, and false if the socket
// failed.
fn serve(socket: net.Socket, network: Network) -> Bool {
  proved require network.has_essentials()

  with Turns = turns.new() {
    tasks.workers<Datagram>(
      limits: tasks.request_limits,
      () => next_datagram(socket),
      datagram => handle_datagram(socket, network, datagram),
    )
  }

  tasks.is_canceled()
}

fn load(path: Path) -> Network { Network.new(json.decode_strict<Snapshot>(io.read(path))) }

// The exit code is 2 for a bad option or snapshot, and 1 if the socket fails.
fn main() -> u8 {
  options = cli.read<Options>("feeder-trace") catch e { return cli.report(e) }
  network = load(options.snapshot.path()) catch e {
    return io.report(2, "feeder-trace: can't load the snapshot: {e}")
  }

  _serving = serving.begin()
  socket = net.listen_udp(options.listen.host, options.listen.port) catch e {
    return io.report(1, "feeder-trace: {e}")
  }

  port = LocalPort.of_socket(socket) else panic("a listening UDP socket has a port")
  Console.line("listening on {options.listen.line_with_port(port)}")
  was_told_to_stop =
    tasks.cancel_when(() => serve(socket, network), () => { _ = Signal.wait_for_term() })
  if was_told_to_stop { 0 } else { io.report(1, "feeder-trace: the socket failed") }
}
