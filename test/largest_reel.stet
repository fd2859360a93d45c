// Marks, loads and winds the largest reel that the built server accepts, with many callers.
import ./support/built { ask, expect_reply, send }
import ./support/most_marks { Pattern }

const length_mm = 5_000_000

const longest_tape = "\"length_mm\":{length_mm},\"thickness_um\":10,\"splice_speed_mm_s\":1500"

const pattern = Pattern {
  fragile: (0, 900),
  max_speed_mm_s: 2000,
  splice: 2500,
  restricted: (3000, 4000),
}

fn main() {
  server = built.start(speedup: 1000)
  operator = server.connect()
  marks = pattern.fields()

  // One mark can bring them all, and the reel is then just as if they had come with the load.
  _ = ask(operator, "load \{{longest_tape}}", "ok\n")
  _ = ask(operator, "mark \{{marks}}", "ok\n")
  _ = ask(operator, "mark \{{marks}}", "error bad_argument ")
  _ = ask(operator, "mark " + " ".repeat(16 << 20) + "\{}", "error too_long ")
  as_marked = ask(operator, "describe", "ok ")
  if not as_marked.contains(`{"from_mm":4998000,"to_mm":4999000}]}`) {
    panic("the last mark is missing")
  }

  _ = ask(operator, "unload", "ok\n")

  _ = ask(operator, "load \{{longest_tape},{marks}}", "ok\n")
  _ = ask(operator, "describe", as_marked)
  _ = ask(operator, "locate {length_mm}", "ok\n")

  // All of them are answered while the tape runs, and told when it stops.
  callers = List.filled_by(100, _ => server.connect())
  for caller in callers { send(caller, "status") }
  for caller in callers {
    _ = expect_reply(caller, `ok {"mode":`)
    send(caller, "wait")
  }

  arrival = ask(operator, "wait", "ok ")
  if not arrival.contains(`"true_position_mm":4999999.`) { panic("the locate ended at {arrival}") }
  for caller in callers { _ = expect_reply(caller, `ok {"mode":"stopped"`) }

  _ = ask(operator, "passes", `ok [{"from_mm":0,"to_mm":5000000,"passes":1}]`)
  _ = ask(server.connect(), "load " + " ".repeat(256 << 10), "error too_long ")

  _ = ask(operator, "wind back 1", "ok\n")
  server.stop()
}
