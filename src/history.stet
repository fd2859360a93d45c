// What the tape has really been through since it was threaded, with one move for each 8 ms tick.
// Only proofs keep this record, so it takes no time or memory.

// A tick in which the tape stands still is a move too.
pub data Move { from: Int, to: Int }

// Whether the moves join up, from the start of the tape to `position`.
pub spec fn leads_to(moves: [Move], position: Int) -> Bool {
  (moves.first()?.from else 0) == 0
    and (moves.last()?.to else 0) == position
    and every i in 1..moves.size { moves[i].from == moves[i - 1].to }
}

// How often the micrometre of tape that begins at `point` has passed the heads.
pub spec fn passes_of(moves: [Move], point: Int) -> Int {
  moves.count(move => min(move.from, move.to) <= point < max(move.from, move.to))
}
