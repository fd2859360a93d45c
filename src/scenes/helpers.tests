// What the scenes share: their reels, and the ways to talk to the server.
import json
import net
import tasks
import server/scenarios { wait, write_bytes_until }
import /src/report { Status, Thousandths, TransferLog }

// ## Reels and lines

pub const load_plain = `load {"length_mm":100000}`
pub const load_long = `load {"length_mm":360000}`

// It takes about 3.7 m to brake from play speed.
pub const load_heavy = `load {"length_mm":360000,"play_ips":30,"max_tension_mn":100}`

pub const load_marked = `load {"length_mm":360000,`
  + `"fragile":[{"from_mm":20000,"to_mm":22000,"max_speed_mm_s":100}],"splices_mm":[50000],`
  + `"restricted":[{"from_mm":90000,"to_mm":120000}]}`

// What a generated test may have a caller send.
pub table Sample | line: Str {
  play           | "play"
  stop           | "stop"
  rewind         | "wind back"
  locate         | "locate 1000"
  wait           | "wait 1"
  unload         | "unload"
  load           | `load {"length_mm":9000}`
}

fn bytes_of(lines: [Str]) -> List<u8> { lines.map(line => "{line}\n").join("").into_bytes() }

// ## Replies

fn reply_count(bytes: [u8]) -> Int { bytes.count(byte => byte == '\n') }

// Every reply has to be a whole line.
fn replies_in(bytes: [u8]) -> List<Text> {
  var replies = bytes.split('\n').map(line => line.utf8_lossy())
  expect replies.pop() == ""
  replies
}

pub fn status_in(reply: Str) -> Status {
  json.decode<Status>(reply.trim_prefix("ok ")) catch _ { panic("not a status: {reply}") }
}

pub fn is_at_rest(now: Status) -> Bool { now.mode == "stopped" and now.order == "stop" }

pub fn summary(now: TransferLog) -> Text {
  "{now.from_mm}-{now.to_mm} {now.state}" + now.parts.map(part => " {part.kind.name}").join("")
}

// The whole reply for a transfer that's done, and all clean.
pub fn clean_reply(from_mm: Int, to_mm: Int, own: Bool) -> Text {
  passage = "\"from_mm\":{from_mm},\"to_mm\":{to_mm}"
  part = "\{{passage},\"kind\":\"clean\",\"at_s\":0.000}"
  "ok \{{passage},\"state\":\"done\",\"parts\":[{part}],\"own\":{own}}"
}

// ## Named connections
// Each is opened when it's first used, and stays open.

pub data Exchange { replies: List<Text>, is_closed: Bool }

// Sends the lines together, and waits up to `limit` for `count` replies. It then reads on until
// nothing has come for 100 ms, so it always takes that long, and sees any reply too many.
pub fn exchange(connection: Str, lines: [Str], limit: Duration = 1s, count: Int = 1) -> Exchange {
  heard = write_bytes_until(connection, bytes_of(lines), limit, so_far => {
    reply_count(so_far.bytes()) >= count
  })

  Exchange { replies: replies_in(heard.bytes()), is_closed: heard.is_closed() }
}

// Returns the replies that come straight away, which leaves out any from an open `wait` onward.
pub fn send(connection: Str, lines: [Str], limit: Duration = 1s) -> List<Text> {
  exchange(connection, lines, limit).replies
}

// Returns the replies that come next, to lines that were sent earlier.
pub fn listen(connection: Str, limit: Duration = 1s) -> List<Text> { send(connection, [], limit) }

// Returns a reply to every line.
pub fn run_script(connection: Str, lines: [Str], limit: Duration = 60s) -> List<Text> {
  replies = exchange(connection, lines, limit, count: lines.size).replies
  expect replies.size == lines.size
  replies
}

// Returns the one reply to a line.
pub fn ask(connection: Str, line: Str, limit: Duration = 1s) -> Text {
  run_script(connection, [line], limit)[0]
}

pub fn wait_for_rest(connection: Str) -> Status { status_in(ask(connection, "wait", 60s)) }

// Gives an order, and returns the status once the deck is at rest.
pub fn finish(order: Str) -> Status {
  expect ask("a", order) == "ok"
  wait_for_rest("a")
}

pub fn status() -> Status { status_in(ask("observer", "status")) }

pub fn log() -> TransferLog {
  reply = ask("observer", "log")
  json.decode<TransferLog>(reply.trim_prefix("ok ")) catch _ { panic("not a log: {reply}") }
}

// ## Sockets
// These take no time to read, and a test can leave one in any way.

// Sends the lines together, on a new connection.
pub fn start_script(lines: [Str]) -> net.Conn {
  script = net.connect("127.0.0.1", scenarios.port)
  script.add(bytes_of(lines))
  script
}

// Reads until there are `count` replies, or the server has closed its side.
fn read_replies(script: net.Conn, count: Int = Int.max_value()) -> List<Text> {
  var bytes = List<u8>()
  while reply_count(bytes) < count and script.next() is some(more) { bytes.extend(more) }
  replies_in(bytes)
}

// Closes just the sending side, and returns the replies once the server has closed its own. That
// has to take under a second.
pub fn finish_sending(script: net.Conn) -> List<Text> {
  Net.shutdown(script)
  tasks.limit_waits(1s, () => read_replies(script))
}

// Sends lines that each have to get `ok`, and returns the status straight after them.
fn status_after(script: net.Conn, lines: [Str]) -> Status {
  script.add(bytes_of(lines) + bytes_of(["status"]))
  replies = read_replies(script, lines.size + 1)
  expect replies.size == lines.size + 1 and replies[..lines.size].all(reply => reply == "ok")
  status_in(replies[lines.size])
}

// Sends those lines, and returns the status then and every 10 ms, up to the first that `is_last`.
pub fn watch(lines: [Str], is_last: fn(Status) -> Bool) -> List<Status> {
  script = start_script([])
  var seen: List<Status> = [status_after(script, lines)]
  while not is_last(seen[seen.size - 1]) {
    wait(10ms)
    seen.push(status_after(script, []))
  }

  seen
}

// Sends those lines, and returns once the tape is playing beyond that place.
pub fn play_beyond(place_mm: Thousandths, lines: [Str] = []) {
  _ = watch(lines, now => now.mode == "playing" and now.true_position_mm > place_mm)
}
