// Runs the built server on a real socket.
import exec
import io
import settings
import tasks

fn main() {
  program = Env.get("PROGRAM") else panic("PROGRAM isn't set")
  port = settings.port("PORT") else panic("PORT isn't set")
  io.save("town.json", `{"name":"town","sections":[{"id":"high-st"}],"sources":[],"customers":[]}`)
  command = exec.any_program(program, ["--listen", "127.0.0.1:{port}", "--snapshot", "town.json"])
  :started(server) = exec.start(command, exec.Start { output: :pipe, error: :inherit })
    else panic("the server didn't start")
  if Exec.stream(server, :output)?.next() is none { panic("the server didn't start") }

  :ok(socket) = Udp.connect("127.0.0.1", port) else panic("no socket")
  _ = Udp.write(socket, `{"id":"1","section":"high-st"}`)
  var reply = List<u8>()
  _ = tasks.limit_waits(30s, () => Udp.receive(socket, edit reply, 65_507))
  if not reply.starts_with(`{"reply_to":"1","snapshot":"town"`) { panic("a wrong reply") }

  if exec.stop(server, :term, 10s) is not :exited(0) { panic("the server didn't stop cleanly") }
}
