// The callers' open waits. Each keeps the status from the moment that the deck came to rest, since
// another caller may have restarted or unloaded the deck by the time that its own caller looks.
must only panic explicitly

import shared_state { Tx }
import tasks
import ./report { Status }
import ./transport { Transport }

pub const answered = tasks.Notify.new()

pub type WaitId = Size

// Every change of the state copies this, so waits that are answered together share one status.
pub type Waits { pub readonly answers: Map<WaitId, Frozen<Status>?> = Map(), next_id: WaitId = 0 }
  claim every id: WaitId {
    if @answers.has(id) { id < @next_id }
  }

pub fn Waits.new() -> Waits { Waits {} }

pub fn Waits.begin(edit self) -> WaitId {
  claim not (old @answers).has(result)
  claim every other: WaitId {
    @answers.has(other) == ((old @answers).has(other) or other == result)
  }

  id = @next_id
  @next_id += 1
  @answers[id] = none
  id
}

pub fn Waits.end(edit self, id: WaitId) {
  claim every other: WaitId {
    @answers.has(other) == ((old @answers).has(other) and other != id)
  }

  @answers.swap_remove(id)
}

pub fn Waits.answer_to(self, id: WaitId) -> Frozen<Status>? { try @answers.get(id) }

pub spec fn Waits.is_unanswered(self, id: WaitId) -> Bool {
  @answers.has(id) and @answer_to(id) is none
}

pub fn Waits.answer_if_at_rest(edit self, edit tx: Tx, deck: Transport) {
  claim every id: WaitId { @answers.has(id) == (old @answers).has(id) }

  if not deck.is_at_rest() { return }

  status = Frozen.of(report.status(deck))
  for _, edit answer in @answers {
    if answer is none { answer = status }
  }

  tx.wake_all(answered)
}
