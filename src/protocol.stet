// The lines that callers send, and the lines that they get back. README.md describes both.
import json
import ./reel { Reel }
import ./transport { Order }
import ./units { Direction, SpeedMmPerSecond, max_speed, max_speed_mm_s }

pub type Request = load(Reel) | unload | describe | status | give(Order)

// Why a line isn't a request.
pub type BadLine = unknown_command | bad_argument(Text)

const wind_usage = "use wind forward|back [MM_PER_SECOND], from 1 to {max_speed_mm_s}"

pub fn parse(line: [u8]) -> Request fails BadLine {
  (command, rest) = line.trim().cut(' ')
  argument = (rest else []).trim()
  match command.utf8() else fail BadLine.unknown_command {
    "load" => :load(parse_reel(argument))
    "unload" => without_argument(:unload, argument)
    "describe" => without_argument(:describe, argument)
    "status" => without_argument(:status, argument)
    "play" => without_argument(:give(:play), argument)
    "stop" => without_argument(:give(:stop), argument)
    "wind" => :give(parse_wind(argument) else fail BadLine.bad_argument(wind_usage))
    else => fail BadLine.unknown_command
  }
}

fn without_argument(take request: Request, argument: [u8]) -> Request {
  if not argument.is_empty() { fail BadLine.bad_argument("this command takes no argument") }
  request
}

// Unknown fields are refused, since a misspelled one could otherwise leave the tape unprotected.
fn parse_reel(argument: [u8]) -> Reel {
  json.decode_strict<Reel>(argument) catch e { fail BadLine.bad_argument("{e}") }
}

fn parse_wind(argument: [u8]) -> Order? {
  match (try argument.utf8()).words().list() {
    [direction] => :wind(try Direction.from_name(direction), max_speed)
    [direction, speed] => {
      mm_per_second = try SpeedMmPerSecond.of(try speed.parse_digits(10))
      :wind(try Direction.from_name(direction), units.speed_of(mm_per_second))
    }
    else => none
  }
}

pub fn error_reply(code: Str, message: Str) -> Text { "error {code} {message}" }
