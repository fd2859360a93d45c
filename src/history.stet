// What the tape has really been through since it was threaded, with one move for each 8 ms tick.
// Only proofs keep this record, so it takes no time or memory.
import ./reel { Reel }
import ./units { Span }

// A tick in which the tape stands still is a move too. `estimate` is the deck's, after the move,
// and `reel` has the marks that had been given by then.
pub data Move { from: Int, to: Int, is_play: Bool, is_heard: Bool, estimate: Span, reel: Reel }

// Whether the moves join up, from the start of the tape to `position`.
pub spec fn leads_to(moves: [Move], position: Int) -> Bool {
  (moves.first()?.from else 0) == 0
    and (moves.last()?.to else 0) == position
    and every i in 1..moves.size { moves[i].from == moves[i - 1].to }
}

// How often the micrometre of tape that begins at `point` has passed the heads.
pub spec fn passes_of(moves: [Move], point: Int) -> Int {
  moves.count(move => min(move.from, move.to) <= point < max(move.from, move.to))
}

// Whether the micrometre of tape that begins at `point` has been heard, going forward at `speed`.
pub spec fn was_heard_at(moves: [Move], point: Int, speed: Int) -> Bool {
  any move in moves {
    move.is_heard and move.from <= point < move.to and move.to - move.from == speed
  }
}

pub proof fn heard_tape_stays_heard(moves: [Move], next: Move, speed: Int) {
  claim every point: Int {
    if was_heard_at(moves, point, speed)
        or (next.is_heard and next.from <= point < next.to and next.to - next.from == speed) {
      was_heard_at(moves + [next], point, speed)
    }
  }
}

// Whether that micrometre has been played, or is in a sliver that the deck couldn't reach. That's
// the tape beyond the heads, when they've stopped and may be within a micrometre of that end.
pub spec fn was_played_or_out_of_reach(moves: [Move], point: Int, length: Int) -> Bool {
  any move in moves {
    if not move.is_still() {
      move.is_play and move.from <= point < move.to
    } else if point < move.to {
      move.estimate.low <= 1
    } else {
      move.estimate.high >= length - 1
    }
  }
}

pub proof fn played_tape_stays_played(moves: [Move], next: Move, length: Int) {
  claim every point: Int {
    if was_played_or_out_of_reach(moves, point, length)
        or (next.is_play and next.from <= point < next.to) {
      was_played_or_out_of_reach(moves + [next], point, length)
    }
  }
}

// Whether the tape has always stood still for 200 ms between winding and play, and before it
// reversed. That is, any two movements with less than that between them are of the same kind.
pub spec fn has_always_settled(moves: [Move]) -> Bool {
  every later in 0..moves.size {
    every earlier in 0..later {
      if (later - earlier - 1) * 8 < 200 and not moves[later].is_still() {
        moves[earlier].is_still_or_like(moves[later].is_play, moves[later].is_forward())
      }
    }
  }
}

pub spec fn Move.is_still(self) -> Bool { @from == @to }

spec fn Move.is_forward(self) -> Bool { @from < @to }

pub spec fn Move.is_still_or_like(self, is_play: Bool, is_forward: Bool) -> Bool {
  @is_still() or (@is_play == is_play and @is_forward() == is_forward)
}
