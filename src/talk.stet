// Handles one bridge's connection. Nothing is sent to a bridge until it's on disk.
import error
import json
import net
import tasks
import server/auth_throttle
import server/config
import server/listener
import server/rules
import ./protocol { Notice, Problem, Request, Welcome, max_line_size }
import ./state { Session, database }

const max_hello_size = 4_096

pub const options: listener.Options = listener.Options {
  request_read_timeout: 60s,
  shutdown_timeout: 4s,
  limits: tasks.Limits { cpu: :per_slice(10s), memory: 64 * max_line_size },
}

// A Problem that gets this far is the last thing that the bridge is told.
pub fn handle_connection(edit connection: listener.Connection, tokens: config.Tokens) {
  serve(edit connection, tokens) catch e {
    match e {
      listener.EndReason(reason) => fail reason
      Problem(problem) => connection.send(Notice.error(problem).line())
      error.Error(failure) => {
        Log.line("can't save a change: {failure}")
        connection.send(Notice.error(Problem { code: :try_later }).line())
      }
    }
  }
}

fn serve(edit connection: listener.Connection, tokens: config.Tokens) {
  session = sign_in(edit connection, tokens)
  connection.send(Notice.welcome(Welcome { bridge: session.bridge }).line())
  connection.idle_timeout = forever  // A chat may be quiet. TCP keepalive drops a dead bridge.
  loop {
    if not database.state().is_current(session) { fail Problem { code: :replaced } }

    news = database.watch(state => not state.is_current(session))
    connection.mark_idle()
    line = connection.read_line_or(max_line_size, news.key, () => news.is_due()) else continue
    match parse(line) {
      :hello(_) => fail Problem { code: :bad_request, detail: "hello was already said" }
    }
  }
}

fn sign_in(edit connection: listener.Connection, tokens: config.Tokens) -> Session {
  connection.mark_idle()
  :hello(hello) = parse(connection.read_line(max_hello_size))

  name = match auth_throttle.verify_token_text(connection.socket, hello.token, tokens) {
    :valid(owner) => owner
    :invalid => fail Problem { code: :bad_token }
    :try_later => fail Problem { code: :try_later }
  }

  profile = hello.profile()
  if not profile.has_room_for_label() {
    fail Problem { code: :bad_request, detail: "the label is too long for the limit" }
  }

  database.change(rules.no_caller(), (state, _) => state.greet(name, profile))
}

fn parse(line: [u8]) -> Request {
  json.decode<Request>(line) catch e { fail Problem { code: :bad_request, detail: "{e}" } }
}

pub fn send_goodbye(socket: net.Conn, reason: listener.EndReason) {
  match reason {
    :full => _ = Net.write(socket, Notice.error(Problem { code: :try_later }).line())
    :too_long => _ = Net.write(socket, Notice.error(Problem { code: :too_long }).line())
    :draining | :idle | :stopped(_) | :closed | :aborted => {}
  }
}
