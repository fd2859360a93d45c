// Runs the built server on the largest reel that it accepts, with many callers.
import exec
import net
import settings

const length_mm = 5_000_000

const longest_tape = "\"length_mm\":{length_mm},\"thickness_um\":10,\"splice_speed_mm_s\":1500"

// The most marks of each kind.
fn most_marks() -> Text {
  starts = List.filled_by(1000, i => i * 5000)
  fragile = starts.map(at => "\{\"from_mm\":{at},\"to_mm\":{at + 900},\"max_speed_mm_s\":2000}")
  splices = starts.map(at => "{at + 2500}")
  restricted = starts.map(at => "\{\"from_mm\":{at + 3000},\"to_mm\":{at + 4000}}")
  "\"fragile\":[{fragile.join(",")}],\"splices_mm\":[{splices.join(",")}],"
    + "\"restricted\":[{restricted.join(",")}]"
}

fn read_reply(caller: net.Conn) -> Text {
  var reply = List<u8>()
  while not reply.ends_with("\n") { reply.extend(caller.next() else panic("no reply")) }
  reply.utf8_lossy()
}

// Sends a line, and checks that its reply has `expected` in it.
fn ask(caller: net.Conn, line: Str, expected: Str) {
  caller.add("{line}\n".bytes)
  reply = read_reply(caller)
  if not reply.contains(expected) { panic("expected {expected} in {reply.first_bytes(500)}") }
}

fn main() {
  program = Env.get("PROGRAM") else panic("PROGRAM isn't set")
  port = settings.port("PORT") else panic("PORT isn't set")
  command = exec.any_program(program, ["--listen", "127.0.0.1:{port}", "--speedup", "1000"])
  :started(server) = exec.start(command, exec.Start { output: :pipe, error: :inherit })
    else panic("the server didn't start")
  if Exec.stream(server, :output)?.next() is none { panic("the server didn't start") }

  operator = net.connect("127.0.0.1", port)

  // One mark can bring them all, and the reel is then just as if they had come with the load.
  ask(operator, "load \{{longest_tape}}", "ok\n")
  ask(operator, "mark \{{most_marks()}}", "ok\n")
  ask(operator, "mark \{{most_marks()}}", "error bad_argument ")
  ask(operator, "mark " + " ".repeat(16 << 20) + "\{}", "error too_long ")
  operator.add("describe\n".bytes)
  as_marked = read_reply(operator)
  ask(operator, "unload", "ok\n")

  ask(operator, "load \{{longest_tape},{most_marks()}}", "ok\n")
  ask(operator, "describe", as_marked)
  ask(operator, "describe", `{"from_mm":4998000,"to_mm":4999000}]}`)
  ask(operator, "locate {length_mm}", "ok\n")

  // All of them are answered while the tape runs, and told when it stops.
  var callers = List<net.Conn>()
  for _ in 0..100 { callers.push(net.connect("127.0.0.1", port)) }
  for caller in callers { caller.add("status\n".bytes) }
  for caller in callers {
    if not read_reply(caller).starts_with(`ok {"mode":`) { panic("no status") }
    caller.add("wait\n".bytes)
  }

  ask(operator, "wait", `"true_position_mm":4999999.`)
  for caller in callers {
    if not read_reply(caller).starts_with(`ok {"mode":"stopped"`) { panic("a wait ended early") }
  }

  ask(operator, "passes", `ok [{"from_mm":0,"to_mm":5000000,"passes":1}]`)
  ask(net.connect("127.0.0.1", port), "load " + " ".repeat(256 << 10), "error too_long ")

  ask(operator, "wind back 1", "ok\n")
  if exec.stop(server, :term, 10s) is not :exited(0) { panic("the server didn't stop cleanly") }
}
