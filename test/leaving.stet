// Runs the built server with a limit of 1024 open files, while more callers than that leave during
// their waits.
import exec
import net
import settings
import tasks

const caller_count = 1100

// Sends a line on a new connection, and checks that its reply begins with `expected`.
fn ask(port: net.Port, line: Str, expected: Str) {
  caller = net.connect("127.0.0.1", port)
  caller.add("{line}\n".bytes)
  var reply = List<u8>()
  while not reply.ends_with("\n") { reply.extend(caller.next() else panic("no reply")) }
  if not reply.starts_with(expected) { panic("{line} got {reply.utf8_lossy()}") }
}

fn main() {
  program = Env.get("PROGRAM") else panic("PROGRAM isn't set")
  port = settings.port("PORT") else panic("PORT isn't set")
  with_few_files = `ulimit -n 1024 && exec "$0" "$@"`
  command =
    exec.any_program("sh", ["-c", with_few_files, "{program}", "--listen", "127.0.0.1:{port}"])
  :started(server) = exec.start(command, exec.Start { output: :pipe, error: :inherit })
    else panic("the server didn't start")
  if Exec.stream(server, :output)?.next() is none { panic("the server didn't start") }

  ask(port, `load {"length_mm":360000}`, "ok\n")
  ask(port, "play", "ok\n")
  for _ in 0..caller_count { net.connect("127.0.0.1", port).add("wait\n".bytes) }

  _ = tasks.sleep(5s)
  ask(port, "stop", "ok\n")
  if exec.stop(server, :term, 10s) is not :exited(0) { panic("the server didn't stop cleanly") }
}
