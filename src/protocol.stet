// The lines that callers send, and the lines that they get back. README.md describes both.
import json
import ./reel { Reel }

pub type Request = load(Reel) | unload | describe

// Why a line isn't a request.
pub type BadLine = unknown_command | bad_argument(Text)

pub fn parse(line: [u8]) -> Request fails BadLine {
  (command, rest) = line.trim().cut(' ')
  argument = (rest else []).trim()
  match command.utf8() else fail BadLine.unknown_command {
    "load" => :load(parse_reel(argument))
    "unload" => without_argument(:unload, argument)
    "describe" => without_argument(:describe, argument)
    else => fail BadLine.unknown_command
  }
}

fn without_argument(take request: Request, argument: [u8]) -> Request {
  if not argument.is_empty() { fail BadLine.bad_argument("this command takes no argument") }
  request
}

// Unknown fields are refused, since a misspelled one could otherwise leave the tape unprotected.
fn parse_reel(argument: [u8]) -> Reel {
  json.decode_strict<Reel>(argument) catch e { fail BadLine.bad_argument("{e}") }
}

pub fn error_reply(code: Str, message: Str) -> Text { "error {code} {message}" }
