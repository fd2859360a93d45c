// Reads the lines that callers send. README.md describes them.
import json { Json }
import ./order { Order }
import ./passage { Passage }
import ./reel { Marks, Millimetres, Reel }
import ./refusal { Refusal }
import ./units { Direction, SpeedMmPerSecond, max_speed, max_speed_mm_s, um_per_mm }

// The word that begins a line.
type Command =
  | load
  | unload
  | mark
  | describe
  | status
  | passes
  | log
  | play
  | stop
  | wind
  | locate
  | transfer
  | wait

pub type Request =
  | load(Reel)
  | unload
  | mark(Marks)
  | describe
  | status
  | passes
  | log
  | give(Order)
  | transfer(Passage?)  // Its order needs a caller too, and with no passage, the reel's length.
  | wait(limit: Duration?)

const max_wait_seconds = 1_000_000

const locate_usage = "use locate MM, in whole millimetres from the start of the tape"
const transfer_usage = "use transfer [FROM TO], in whole millimetres, with FROM below TO"
const wait_usage = "use wait [SECONDS], from 0 to {max_wait_seconds}"
const wind_usage = "use wind forward|back [MM_PER_SECOND], from 1 to {max_speed_mm_s}"

pub fn parse(line: [u8]) -> Request fails Refusal {
  (command, rest) = split(line.trim_end())
  argument = (rest else []).trim()
  match command else fail Refusal.unknown_command {
    :load => :load(parse_json<Reel>(argument))
    :unload => without_argument(:unload, argument)
    :mark => :mark(parse_json<Marks>(argument))
    :describe => without_argument(:describe, argument)
    :status => without_argument(:status, argument)
    :passes => without_argument(:passes, argument)
    :log => without_argument(:log, argument)
    :play => without_argument(:give(:play), argument)
    :stop => without_argument(:give(:stop), argument)
    :wind => :give(parse_wind(argument) else fail Refusal.bad_argument(wind_usage))
    :locate => :give(parse_locate(argument) else fail Refusal.bad_argument(locate_usage))
    :transfer => parse_transfer(argument) else fail Refusal.bad_argument(transfer_usage)
    :wait => parse_wait(argument) else fail Refusal.bad_argument(wait_usage)
  }
}

// The refusal for a line that's too long to parse. Only its start has been read, so its first word
// is only known to be whole if a space follows it.
pub fn too_long(start: [u8]) -> Refusal {
  if split(start) is (some(:mark), some(_)) { :mark_too_long } else { :line_too_long }
}

// Returns the command that the first word names, and whatever follows the space after that word.
fn split(line: [u8]) -> (Command?, [u8]?) {
  (word, rest) = line.trim_start().cut(' ')
  (if word.utf8() is some(name) { Command.from_name(name) } else { none }, rest)
}

fn without_argument(take request: Request, argument: [u8]) -> Request {
  if not argument.is_empty() { fail Refusal.bad_argument("this command takes no argument") }
  request
}

// Unknown fields are refused, since a misspelled one could otherwise leave the tape unprotected.
fn parse_json<T: Json + Owned>(argument: [u8]) -> T {
  json.decode_strict<T>(argument) catch e { fail Refusal.bad_argument("{e}") }
}

fn parse_wind(argument: [u8]) -> Order? {
  match (try argument.utf8()).words().list() {
    [direction] => :wind(try Direction.from_name(direction), max_speed)
    [direction, speed] => {
      mm_per_second = try SpeedMmPerSecond.of(try speed.parse_digits(10))
      :wind(try Direction.from_name(direction), units.speed_of(mm_per_second))
    }
    else => none
  }
}

fn parse_locate(argument: [u8]) -> Order? {
  cue_mm = try Millimetres.of(try argument.parse_digits(10))
  :locate(cue_mm * um_per_mm)
}

fn parse_transfer(argument: [u8]) -> Request? {
  match (try argument.utf8()).words().list() {
    [] => :transfer(none)
    [from, to] => {
      from_mm = try Millimetres.of(try from.parse_digits(10))
      to_mm = try Millimetres.of(try to.parse_digits(10))
      if from_mm < to_mm { :transfer(Passage { from_mm, to_mm }) } else { none }
    }
    else => none
  }
}

fn parse_wait(argument: [u8]) -> Request? {
  if argument.is_empty() { return :wait(none) }
  seconds = try argument.parse_digits(10)
  if seconds <= max_wait_seconds { :wait(Duration.from_seconds(Int(seconds))) } else { none }
}
