// How far a transfer has got. It only ever sees the deck's estimate, and never the true position.
must only panic explicitly

import ./passage { Passage }
import ./units { Span, Speed }

// A transfer is `cueing` while it winds to its run-up, and `done` from the start of its run-out.
pub type Stage = cueing | playing | done | interrupted

pub type Transfer { pub readonly passage: Passage, pub readonly stage: Stage = :cueing }

pub fn Transfer.new(passage: Passage) -> Transfer { Transfer { passage } }

pub fn Transfer.interrupt(edit self) {
  if @stage is :cueing | :playing { @stage = :interrupted }
}

// The tape has stopped at its run-up.
pub fn Transfer.begin_play(edit self) {
  proved require @stage is :cueing

  @stage = :playing
}

// Whether a tick that ended in `heads` belongs in the copy.
pub fn Transfer.wants(self, heads: Span, speed: Speed) -> Bool {
  @stage is :playing and @passage.may_be_in_tick(heads, speed)
}

// Records a tick of play that ended in `heads`.
pub fn Transfer.record(edit self, heads: Span) {
  proved require @stage is :playing

  if heads.low >= @passage.end() { @stage = :done }
}

// The tape has stopped, as near its end as the deck dares to go.
pub fn Transfer.reach_end_of_tape(edit self) {
  proved require @stage is :playing

  @stage = :done
}
