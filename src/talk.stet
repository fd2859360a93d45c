// Handles one connection: it reads each line, carries it out, and sends the reply.
import json { Json }
import net
import shared_state
import tasks
import server/listener
import ./callers { CallerId, Callers }
import ./protocol { Request }
import ./refusal { Refusal, max_line_size }
import ./report
import ./state { Shared, Wait }
import ./transport { Transport }
import ./waits

pub const options: listener.Options = listener.Options {
  shutdown_timeout: 4s,
  files_per_connection: 0,
  limits: tasks.Limits { cpu: :per_slice(10s), memory: (1 << 20) + 16 * max_line_size },
}

pub fn handle_connection(edit connection: listener.Connection) {
  // **Once a wait has seen its caller leave, none of that caller's lines is carried out.**
  claim before carry_out(_, _, _) { listener.Connection.wait_for never returned :peer_closed }

  caller = Callers.next()
  loop {
    connection.mark_idle()  // A shutdown doesn't wait for a connection that is between requests.
    reply = answer_next_line(edit connection, caller) catch Refusal(refusal) {
      if refusal.closes { return connection.send("{refusal.reply()}\n") }
      refusal.reply()
    }

    connection.send("{reply}\n")
  }
}

fn answer_next_line(edit connection: listener.Connection, caller: CallerId) -> Text {
  line = connection.read_line(max_line_size) catch :too_long {
    refusal = protocol.too_long(connection.buffered())
    if refusal.closes { fail listener.EndReason.too_long }  // send_goodbye gives the reply.
    connection.skip_line()
    fail refusal
  }

  carry_out(edit connection, caller, protocol.parse(line))
}

fn carry_out(edit connection: listener.Connection, caller: CallerId, request: Request) -> Text {
  match request {
    :load(reel) => shared_state.change(Shared, (state, _) => state.load(reel))
    :unload => shared_state.change(Shared, (state, _) => state.unload())
    :mark(marks) => shared_state.change(Shared, (state, _) => state.mark(marks))
    :give(order) => shared_state.change(Shared, (state, tx) => state.give(edit tx, order))
    :transfer(passage) =>
      shared_state.change(Shared, (state, tx) => state.transfer(edit tx, caller, passage))
    :describe => return ask_deck(deck => deck.reel)
    :status => return ask_deck(report.status)
    :passes => return ask_deck(report.passes)
    :log => return ok_reply(shared_state.read(Shared, state => state.log(caller)))
    :wait(limit) => return wait_for_rest(edit connection, limit)
  }

  "ok"
}

// Replies with the status once the deck is at rest. If it isn't at rest yet, the caller has to stay
// until the reply.
fn wait_for_rest(edit connection: listener.Connection, limit: Duration?) -> Text {
  // **A bare wait never times out,** and no wait gets `ok` until the deck has been at rest.
  claim if limit is none { never fails Refusal.timed_out }
  claim if succeeds { Wait.answer returned some(_) }

  began = Clock.monotonic()
  wait = Wait.begin()
  if wait.answer() is some(status) { return ok_reply(status) }

  connection.flush()
  loop {
    // Waking up doesn't show that the caller is still there, so that's checked before any reply.
    answer = wait.answer()
    left = if limit is some(time) { began + time - Clock.monotonic() } else { forever }
    watch_caller(edit connection, 0s, () => false)

    if answer is some(status) { return ok_reply(status) }
    if listener.is_draining() { fail listener.EndReason.draining }
    if left <= 0s { fail Refusal.timed_out }

    // A shutdown doesn't end this wait, so it's kept short.
    watch_caller(edit connection, min(left, 500ms), () => wait.answer() is not none)
  }
}

// Pauses for up to `limit`, or until `is_answered`, and fails if the caller leaves. One that has
// quit looks just like one that has only closed its sending side, so both have left.
fn watch_caller(
  edit connection: listener.Connection,
  limit: Duration,
  is_answered: concurrent nonblocking fn() -> Bool,
) {
  if connection.wait_for(waits.answered, limit, is_answered) is :peer_closed {
    fail Refusal.caller_left
  }
}

fn ask_deck<T: Json + Owned>(question: pure fn(Transport) -> T) -> Text {
  ok_reply(shared_state.read(Shared, state => question(state.loaded())))
}

fn ok_reply<T: Json>(answer: T) -> Text { "ok {json.encode(answer)}" }

// The listener calls this whenever a connection ends, unless handle_connection returned normally.
pub fn send_goodbye(socket: net.Conn, reason: listener.EndReason) {
  refusal: Refusal = match reason {
    :full => :full
    :too_long => :line_too_long
    :draining | :idle | :stopped(_) | :closed | :aborted => return
  }

  _ = Net.write(socket, "{refusal.reply()}\n")
}
