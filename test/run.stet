// Runs the built hub, for what a simulation can't show: real sockets, speed and memory.
import exec
import net
import settings
import server/listener

fn main() {
  program = Env.get("PROGRAM") else panic("PROGRAM isn't set")
  port = settings.port("PORT") else panic("PORT isn't set")
  tokens = "TOKENS=irc:irc-0123456789abcdef"
  command = exec.any_program("env", [tokens, copy Str(program), "--listen", "127.0.0.1:{port}"])
  :started(hub) = exec.start(command, exec.Start { output: :pipe, error: :inherit })
    else panic("the hub didn't start")
  if Exec.stream(hub, :output)?.next() is none { panic("the hub didn't start") }

  socket = net.connect("127.0.0.1", port)
  var connection = listener.wrap_outgoing(socket.id(), 60s)
  connection.send(
    `{"type":"hello","token":"irc-0123456789abcdef","limit":400,"label":"","posts_as":"bot"}` + "\n"
  )
  if connection.read_line(256) != `{"type":"welcome","bridge":"irc"}` { panic("no welcome") }

  if exec.stop(hub, :term, 10s) is not :exited(0) { panic("the hub didn't stop cleanly") }
}
