// Handles one bridge's connection. Nothing is sent to a bridge until it's on disk.
import error
import json
import net
import tasks
import server/auth_throttle
import server/config
import server/listener
import server/rules
import server/saved_state
import ./agenda
import ./awaiting
import ./protocol { Notice, Problem, Request, Welcome, max_line_size }
import ./room { Room }
import ./state { Order, Session, State, database }
import ./turn

pub const options: listener.Options = listener.Options {
  request_read_timeout: 60s,
  shutdown_timeout: 4s,

  // The most that a line can need is to replace a list of 170,000 ids, which older data may have.
  limits: tasks.Limits { cpu: :per_slice(10s), memory: 512 * max_line_size },
}

// A Problem that gets this far is the last thing that the bridge is told.
pub fn handle_connection(edit connection: listener.Connection, tokens: config.Tokens) {
  serve(edit connection, tokens) catch e {
    match e {
      listener.EndReason(reason) => fail reason
      Problem(problem) => connection.send(Notice.error(problem).line())
      error.Error(failure) => {
        Log.line("can't save a change: {failure}")
        connection.send(Notice.error(Problem { code: :try_later }).line())
      }
    }
  }
}

// With an order in each of many rooms, a bridge may report megabytes of echoes before it reads on.
// This has room for twice the text that the hub remembers.
fn tell(edit connection: listener.Connection, notice: Notice) {
  connection.send_while_reading(notice.line(), 64 * max_line_size)
}

// A bridge that has signed in.
type Peer { session: Session, last_turn: MonotonicTime }

fn serve(edit connection: listener.Connection, tokens: config.Tokens) {
  session = sign_in(edit connection, tokens)
  var peer = Peer { session, last_turn: Clock.monotonic() }
  tell(edit connection, :welcome(Welcome { bridge: session.bridge }))
  connection.idle_timeout = forever  // A chat may be quiet. TCP keepalive drops a dead bridge.

  var last_sent = 0  // So an order that an earlier connection didn't answer is sent again.
  loop {
    duty = next_duty(database.state(), session, last_sent)
    match duty {
      :leave => fail Problem { code: :replaced }
      :advance => _ = peer.act(none)
      :send(order, room) => {
        tell(edit connection, Notice.of(order, room))
        last_sent = order.number
      }
      :skip(number) => last_sent = number
      :listen(patience) => {
        news = database.watch(state => next_duty(state, session, last_sent) != duty)
        peer.listen(edit connection, news, patience)
      }
    }
  }
}

type Duty =
  | leave
  | advance
  | send(Order, Room?)
  | skip(order: Int)             // It's for a room that the bridge has left.
  | listen(patience: Duration?)  // That counts from the bridge's last turn.

fn next_duty(state: State, session: Session, last_sent: Int) -> Duty {
  if not state.is_current(session) { return :leave }
  orders = state.orders.all_by(it => it.number).under(session.bridge)
  if orders.after((session.bridge, last_sent)).limit(1).to_list() is [(seat, order)] {
    return if state.is_present(seat) {
      :send(order, state.shown_room(seat))
    } else {
      :skip(order.number)
    }
  }

  (_, left) = agenda.first(state, session.bridge) else return :listen(none)
  if left > 0s { :listen(left) } else { :advance }
}

// Answers the bridge's next line, unless there's news first or a wait has run out.
fn Peer.listen(
  edit self,
  edit connection: listener.Connection,
  news: saved_state.Watch,
  patience: Duration?,
) {
  connection.mark_idle()
  if patience is some(time) {
    // Any message on the hub may pass for news, and that mustn't start the wait again.
    left = time - (Clock.monotonic() - @last_turn)
    if left <= 0s
        or connection.wait_for_input_or(news.key, left, () => news.is_due()) is :timed_out {
      _ = @act(none)
      return
    }
  }

  next = connection.read_line_or(max_line_size, news.key, () => news.is_due()) catch :too_long {
    // A service can make an echo any length, and the bridge would only send it again.
    if not awaiting.expects_any_from(database.state(), @session.bridge) {
      fail listener.EndReason.too_long
    }

    connection.skip_line()
    tell(edit connection, :error(Problem { code: :too_long }))
    return
  }

  if @respond(next else return) is some(reply) { tell(edit connection, reply) }
}

// A bad line doesn't close the connection of a bridge that has signed in, since it would only
// reconnect and send the same line again.
fn Peer.respond(edit self, line: [u8]) -> Notice? {
  request = parse(line) catch problem { return :error(problem) }
  @act(request)
}

// Saves the bridge's turn, unless this connection has been replaced.
fn Peer.act(edit self, request: Request?) -> Notice? {
  reply = database.change(rules.no_caller(), (state, tx) => {
    if not state.is_current(@session) { return none }
    turn.take_turn(edit state, @session.bridge, request, tx.now)
  })

  @last_turn = Clock.monotonic()
  reply
}

fn sign_in(edit connection: listener.Connection, tokens: config.Tokens) -> Session {
  connection.mark_idle()
  :hello(hello) = parse(connection.read_line(max_line_size))
    else fail Problem { code: :bad_request, detail: "the first line has to be a hello" }

  name = match auth_throttle.verify_token_text(connection.socket, hello.token, tokens) {
    :valid(owner) => owner
    :invalid => fail Problem { code: :bad_token }
    :try_later => fail Problem { code: :try_later }
  }

  profile = hello.profile()
  if not profile.label_fits() {
    fail Problem { code: :bad_request, detail: "the label is too long for the limit" }
  }

  database.change(
    rules.no_caller(),
    (state, tx) => turn.greet(edit state, name, profile, tx.now, hello.rooms),
  )
}

fn parse(line: [u8]) -> Request {
  // allow(mass-assignment): a Line's own fields are skipped, and turn.stet fills them in.
  json.decode<Request>(line) catch e { fail Problem { code: :bad_request, detail: "{e}" } }
}

pub fn send_goodbye(socket: net.Conn, reason: listener.EndReason) {
  match reason {
    :full => _ = Net.write(socket, Notice.error(Problem { code: :try_later }).line())
    :too_long => _ = Net.write(socket, Notice.error(Problem { code: :too_long }).line())
    :draining | :idle | :stopped(_) | :closed | :aborted => {}
  }
}
