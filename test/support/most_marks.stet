// The most marks that a reel may have, which is one of each kind in every 5 m of the longest tape.

// Where they are, in millimetres from the start of each 5 m.
pub data Pattern { fragile: (Int, Int), max_speed_mm_s: Int, splice: Int, restricted: (Int, Int) }

// The fields for a `load` or a `mark`, without braces around them.
pub fn Pattern.fields(self) -> Text {
  starts = List.filled_by(1000, i => i * 5000)
  fragile = starts.map(at => "\{{ends(at, @fragile)},\"max_speed_mm_s\":{@max_speed_mm_s}}")
  splices = starts.map(at => "{at + @splice}")
  restricted = starts.map(at => "\{{ends(at, @restricted)}}")
  "\"fragile\":[{fragile.join(",")}],\"splices_mm\":[{splices.join(",")}],"
    + "\"restricted\":[{restricted.join(",")}]"
}

fn ends(at: Int, offsets: (Int, Int)) -> Text {
  "\"from_mm\":{at + offsets.0},\"to_mm\":{at + offsets.1}"
}
