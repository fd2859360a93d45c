// Runs the built server with a limit of 1024 open files, while more callers than that leave during
// their waits.
import exec
import net
import settings
import tasks

const caller_count = 1100

// The most that README.md lets a caller queue behind a wait.
const max_queued_size = 64 << 10

type Departure = close | reset | finish_sending

fn expect_reply(caller: net.Conn, expected: Str) {
  var reply = List<u8>()
  while not reply.ends_with("\n") { reply.extend(caller.next() else panic("no reply")) }
  if not reply.starts_with(expected) { panic("expected {expected}, not {reply.utf8_lossy()}") }
}

// Sends `lines` on a new connection, and checks how the first reply begins.
fn ask(port: net.Port, lines: Str, expected: Str) -> net.Conn {
  caller = net.connect("127.0.0.1", port)
  caller.add("{lines}\n".bytes)
  expect_reply(caller, expected)
  caller
}

fn leave(caller: net.Conn, departure: Departure) {
  match departure {
    :close => Net.close(caller)
    :reset => net.reset(caller)
    :finish_sending => {
      Net.shutdown(caller)
      tasks.limit_waits(5s, () => {
        expect_reply(caller, "error caller_left ")
        if caller.next() is not none { panic("a line behind the wait was answered") }
      })
    }
  }
}

fn main() {
  program = Env.get("PROGRAM") else panic("PROGRAM isn't set")
  port = settings.port("PORT") else panic("PORT isn't set")
  with_few_files = `ulimit -n 1024 && exec "$0" "$@"`
  command =
    exec.any_program("sh", ["-c", with_few_files, "{program}", "--listen", "127.0.0.1:{port}"])
  :started(server) = exec.start(command, exec.Start { output: :pipe, error: :inherit })
    else panic("the server didn't start")
  if Exec.stream(server, :output)?.next() is none { panic("the server didn't start") }

  _ = ask(port, `load {"length_mm":360000}`, "ok\n")
  _ = ask(port, "play", "ok\n")

  // Any one kind of caller would fill the server, if it kept its place.
  for departure in Departure.all {
    for queued_size in [16, max_queued_size] {
      queued = "wind forward".pad_end(queued_size - 1)
      for _ in 0..caller_count { leave(ask(port, "status\nwait\n{queued}", "ok "), departure) }
    }
  }

  // These don't read anything, and may be gone before their waits begin.
  for _ in 0..caller_count { net.connect("127.0.0.1", port).add("wait\n".bytes) }

  _ = tasks.sleep(5s)
  _ = ask(port, "stop", "ok\n")
  _ = ask(port, "wait 5", `ok {"mode":"stopped"`)
  _ = ask(port, "unload", "ok\n")  // No queued wind has started the tape again.
  if exec.stop(server, :term, 10s) is not :exited(0) { panic("the server didn't stop cleanly") }
}
