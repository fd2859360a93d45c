// Runs the built server with a limit of 1024 open files, while more callers than that leave during
// their waits.
import net
import tasks
import ./support/built { ask, expect_reply, send }

const caller_count = 1100

// The most that README.md lets a caller queue behind a wait.
const max_queued_size = 64 << 10

type Departure = close | reset | finish_sending

fn leave(caller: net.Conn, departure: Departure) {
  match departure {
    :close => Net.close(caller)
    :reset => net.reset(caller)
    :finish_sending => {
      Net.shutdown(caller)
      tasks.limit_waits(5s, () => {
        _ = expect_reply(caller, "error caller_left ")
        if caller.next() is not none { panic("a line behind the wait was answered") }
      })
    }
  }
}

fn main() {
  server = built.start(max_open_files: 1024)
  _ = ask(server.connect(), `load {"length_mm":360000}`, "ok\n")
  _ = ask(server.connect(), "play", "ok\n")

  // Any one kind of caller would fill the server, if it kept its place.
  for departure in Departure.all {
    for queued_size in [16, max_queued_size] {
      queued = "wind forward".pad_end(queued_size - 1)
      for _ in 0..caller_count {
        caller = server.connect()
        _ = ask(caller, "status\nwait\n{queued}", "ok ")
        leave(caller, departure)
      }
    }
  }

  // These don't read anything, and may be gone before their waits begin.
  for _ in 0..caller_count { send(server.connect(), "wait") }

  _ = tasks.sleep(5s)
  _ = ask(server.connect(), "stop", "ok\n")
  _ = ask(server.connect(), "wait 5", `ok {"mode":"stopped"`)
  _ = ask(server.connect(), "unload", "ok\n")  // No queued wind has started the tape again.
  server.stop()
}
