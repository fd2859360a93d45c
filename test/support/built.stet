// What the scripts share: starting and stopping the built server, and talking to it.
import exec
import net
import settings

pub type Server { process: exec.Child, port: net.Port }

// Returns once the server is listening.
pub fn start(speedup: Int = 1, max_open_files: Int? = none) -> Server {
  program = Env.get("PROGRAM") else panic("PROGRAM isn't set")
  port = settings.port("PORT") else panic("PORT isn't set")
  limit = if max_open_files is some(count) { "ulimit -n {count} && " } else { "" }
  command = exec.any_program("sh", [
    "-c",
    limit + `exec "$0" "$@"`,
    "{program}",
    "--listen",
    "127.0.0.1:{port}",
    "--speedup",
    "{speedup}",
  ])

  :started(process) = exec.start(command, exec.Start { output: :pipe, error: :inherit })
    else panic("the server didn't start")
  if Exec.stream(process, :output)?.next() is none { panic("the server didn't start") }
  Server { process, port }
}

pub fn Server.stop(self) {
  if exec.stop(@process, :term, 10s) is not :exited(0) { panic("the server didn't stop cleanly") }
}

pub fn Server.connect(self) -> net.Conn { net.connect("127.0.0.1", @port) }

pub fn send(caller: net.Conn, lines: Str) { caller.add("{lines}\n".bytes) }

// Returns the next reply with its newline, and checks how it begins.
pub fn expect_reply(caller: net.Conn, start: Str) -> Text {
  var bytes = List<u8>()
  while not bytes.ends_with("\n") { bytes.extend(caller.next() else panic("no reply")) }
  reply = bytes.utf8_lossy()
  if not reply.starts_with(start) { panic("expected {start}, not {reply.first_bytes(500)}") }
  reply
}

pub fn ask(caller: net.Conn, lines: Str, start: Str) -> Text {
  send(caller, lines)
  expect_reply(caller, start)
}
