// Every error that a caller can get. Whatever refuses a line fails with one of these.
must not panic

pub const max_line_size = 256 << 10

const line_limit = "a line may have at most {max_line_size} bytes"

// `closes` is whether the connection is closed after the reply. No refusal of a mark closes it,
// since its caller may need to stop the tape. An unknown command does, since its caller may
// be speaking some other protocol.
pub table Refusal    | code: Str = name | closes: Bool | message: Str = "" {
  no_reel            | _                | false        | "no reel is loaded"
  already_loaded     | _                | false        | "unload the current reel first"
  too_heavy          | _                | false        | "these reels can't be moved within that tension"
  moving             | _                | false        | "stop the tape first"
  cue_past_end       | "past_end"       | false        | "that cue is past the end of the tape"
  no_transfer        | _                | false        | "this reel has had no transfer since it was loaded"
  timed_out          | _                | false        | "the deck isn't at rest yet"
  bad_argument(Text) | _                | false
  mark_past_end      | "bad_argument"   | false        | "a mark is past the end of the tape"
  too_many_marks     | "bad_argument"   | false        | "the reel would have over 1000 marks of one kind"
  too_late           | _                | false        | "the tape can't slow in time for that mark, so stop or slow it first"
  mark_too_long      | "too_long"       | false        | line_limit
  line_too_long      | "too_long"       | true         | line_limit
  unknown_command    | _                | true         | "goodbye"
  caller_left        | _                | true         | "keep the connection open while you wait"
  full               | _                | true         | "the server has no room for this connection"
}

pub fn Refusal.reply(self) -> Text {
  if self is :bad_argument(why) { "error {@code} {why}" } else { "error {@code} {@message}" }
}
