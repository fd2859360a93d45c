// Transfers the whole of the longest tape on the built server, with every mark in the log.
import exec
import net
import settings

// Each mark is apart from the others, and slows or mutes the play.
fn most_marked_reel() -> Text {
  starts = List.filled_by(1000, i => i * 5000 + 1000)
  fragile = starts.map(at => "\{\"from_mm\":{at},\"to_mm\":{at + 100},\"max_speed_mm_s\":700}")
  splices = starts.map(at => "{at + 1000}")
  restricted = starts.map(at => "\{\"from_mm\":{at + 2000},\"to_mm\":{at + 2500}}")
  `{"length_mm":5000000,"thickness_um":10,"play_ips":30,"splice_speed_mm_s":700,`
    + "\"fragile\":[{fragile.join(",")}],\"splices_mm\":[{splices.join(",")}],"
    + "\"restricted\":[{restricted.join(",")}]}"
}

fn read_reply(caller: net.Conn) -> Text {
  var reply = List<u8>()
  while not reply.ends_with("\n") { reply.extend(caller.next() else panic("no reply")) }
  reply.utf8_lossy()
}

// Sends a line, and checks how its reply begins.
fn ask(caller: net.Conn, line: Str, expected: Str) -> Text {
  caller.add("{line}\n".bytes)
  reply = read_reply(caller)
  if not reply.starts_with(expected) { panic("expected {expected}, not {reply.first_bytes(500)}") }
  reply
}

fn main() {
  program = Env.get("PROGRAM") else panic("PROGRAM isn't set")
  port = settings.port("PORT") else panic("PORT isn't set")
  command = exec.any_program(program, ["--listen", "127.0.0.1:{port}", "--speedup", "1000"])
  :started(server) = exec.start(command, exec.Start { output: :pipe, error: :inherit })
    else panic("the server didn't start")
  if Exec.stream(server, :output)?.next() is none { panic("the server didn't start") }

  operator = net.connect("127.0.0.1", port)
  _ = ask(operator, "load {most_marked_reel()}", "ok\n")
  _ = ask(operator, "transfer", "ok\n")
  _ = ask(operator, "log", `ok {"from_mm":0,"to_mm":5000000,"state":"running",`)
  _ = ask(operator, "wait", `ok {"mode":"stopped"`)

  // The start and the end are off pitch too.
  log = ask(operator, "log", `ok {"from_mm":0,"to_mm":5000000,"state":"done",`)
  counts = (log.count("clean"), log.count("off_pitch"), log.count("muted"))
  if counts != (3001, 2002, 1000) { panic("the log has {counts} parts of each kind") }

  before_own = log.strip_suffix("\"own\":true}\n") else panic("the log isn't the operator's own")
  others_log = before_own + "\"own\":false}\n"
  var callers = List<net.Conn>()
  for _ in 0..100 { callers.push(net.connect("127.0.0.1", port)) }
  for caller in callers { caller.add("log\n".bytes) }
  for caller in callers {
    if read_reply(caller) != others_log { panic("a caller got another log") }
  }

  if exec.stop(server, :term, 10s) is not :exited(0) { panic("the server didn't stop cleanly") }
}
