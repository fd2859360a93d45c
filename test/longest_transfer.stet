// Transfers the whole of the longest tape on the built server, with every mark in the log.
import ./support/built { ask, expect_reply, send }
import ./support/most_marks { Pattern }

const longest_tape = `"length_mm":5000000,"thickness_um":10,"play_ips":30,"splice_speed_mm_s":700`

// Each mark is apart from the others, and slows or mutes the play.
const pattern = Pattern {
  fragile: (1000, 1100),
  max_speed_mm_s: 700,
  splice: 2000,
  restricted: (3000, 3500),
}

fn main() {
  server = built.start(speedup: 1000)
  operator = server.connect()
  _ = ask(operator, "load \{{longest_tape},{pattern.fields()}}", "ok\n")
  _ = ask(operator, "transfer", "ok\n")
  _ = ask(operator, "log", `ok {"from_mm":0,"to_mm":5000000,"state":"running",`)
  _ = ask(operator, "wait", `ok {"mode":"stopped"`)

  // The start and the end are off pitch too.
  log = ask(operator, "log", `ok {"from_mm":0,"to_mm":5000000,"state":"done",`)
  counts = (log.count("clean"), log.count("off_pitch"), log.count("muted"))
  if counts != (3001, 2002, 1000) { panic("the log has {counts} parts of each kind") }

  before_own = log.strip_suffix("\"own\":true}\n") else panic("the log isn't the operator's own")
  others_log = before_own + "\"own\":false}\n"
  callers = List.filled_by(100, _ => server.connect())
  for caller in callers { send(caller, "log") }
  for caller in callers {
    if expect_reply(caller, "ok ") != others_log { panic("a caller got another log") }
  }

  server.stop()
}
