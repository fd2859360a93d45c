// The one deck that all connections share. A change runs on a draft, so if it's refused, the deck
// stays as it was.
must only panic explicitly

import shared_state { SharedState, Tx }
import tasks
import ./callers { CallerId }
import ./order { Order }
import ./passage { Passage }
import ./reel { Marks, Reel }
import ./refusal { Refusal }
import ./report { Status, TransferLog }
import ./transport { Transport }
import ./waits { WaitId, Waits }

pub const order_given = tasks.Notify.new()

pub shared port Shared = SharedState<State>

pub type State { deck: Transport? = none, waits: Waits = Waits.new() }
  // No command swaps the reel, or forgets a mark or what its tape has been through, and a reel only
  // comes off once it has stopped and settled.
  claim every method {
    if old @deck is some(before) {
      match @deck {
        some(after) =>
          after.reel.keeps_all_of(before.reel) and before.moves.is_prefix_of(after.moves)
        none => before.mode is :stopped and before.order is :stop
      }
    }
  }

  // **A log never changes hands.** Its owner only goes with the reel, or gives way to that of a
  // transfer that hasn't begun yet.
  claim every method {
    if @deck is some(deck) and @transfer_owner() != (old self).transfer_owner() {
      deck.order is :transfer(_, _) and deck.transfer_moves.is_empty()
    }
  }

  // **No wait misses a stop.** Whatever brings the deck to rest answers every open wait.
  claim if @is_at_rest() {
    every id: WaitId { not @waits.is_unanswered(id) }
  }

  // **An answer is the deck's status at rest, and nothing that happens later can change it.**
  claim every method {
    every id: WaitId {
      match (old @waits).answer_to(id) {
        some(answer) => @waits.answer_to(id) == answer or not @waits.answers.has(id)
        none => if @waits.answer_to(id) is some(answer) {
          @deck is some(deck) and deck.is_at_rest() and answer == Frozen.of(report.status(deck))
        }
      }
    }
  }

pub fn new() -> SharedState<State> { shared_state.new(State {}) }

pub fn is_at_rest() -> Bool { shared_state.read(Shared, state => state.is_at_rest()) }

pub fn State.loaded(self) -> read Transport { @deck else fail Refusal.no_reel }

pub fn State.log(self, caller: CallerId) -> TransferLog {
  // **A log is only `own` for the caller that ordered its transfer.**
  claim if succeeds { result.own == (@transfer_owner() == caller) }

  latest = @loaded().transfer else fail Refusal.no_transfer
  report.log(latest, caller)
}

pub spec fn State.transfer_owner(self) -> CallerId? { @deck?.transfer?.owner }

fn State.is_at_rest(self) -> Bool { @deck?.is_at_rest() else true }

pub fn State.load(edit self, reel: Reel) {
  // The deck guards just the reel that was described, and never swaps one that's already on it.
  claim if succeeds {
    old @deck is none and @deck is some(deck) and deck.reel == reel and deck.moves.is_empty()
  }

  claim succeeds == (old @deck is none and Transport.threaded(reel) is not none)

  if @deck is not none { fail Refusal.already_loaded }
  @deck = Transport.threaded(reel) else fail Refusal.too_heavy
}

pub fn State.unload(edit self) {
  claim succeeds == (old @deck is some(deck) and deck.is_at_rest())
  claim if succeeds { @deck is none }

  if not @loaded().is_at_rest() { fail Refusal.moving }
  @deck = none
}

pub fn State.mark(edit self, marks: Marks) {
  // **A mark adds all of its marks or none,** and leaves the order, the pass counts, the log and
  // the open waits as they are.
  claim if succeeds {
    old @deck is some(before)
      and @deck is some(after)
      and after.reel.is_marked_copy(before.reel, marks)
      and after.order == before.order
      and after.position == before.position
      and identical(after.wear, before.wear)
      and identical(after.transfer, before.transfer)
      and identical(@waits, old @waits)
  } else {
    identical(self, old self)
  }

  claim if old @deck is some(deck)
      and deck.reel.has_room_for(marks)
      and deck.is_in_time_for(marks) {
    succeeds
  }

  edit deck = @deck else fail Refusal.no_reel
  deck.mark(marks)
}

pub fn State.give(edit self, edit tx: Tx, order: Order) {
  // Any order is taken just as it's given, unless it's for a cue or a passage that isn't on the
  // tape.
  claim succeeds
    == (old @deck is some(deck) and match order {
      :locate(cue) => cue <= deck.reel.length_mm * 1000
      :transfer(passage, _) => passage.to_mm <= deck.reel.length_mm
      :stop | :play | :wind(_, _) => true
    })

  claim if succeeds {
    old @deck is some(before)
      and @deck is some(after)
      and after.order == order
      and after.moves == before.moves
  }

  claim @deck?.reel == (old @deck)?.reel

  // **A transfer that's taken is its caller's own.** No other order, and no refusal, changes that.
  claim if succeeds and order is :transfer(_, caller) {
    @transfer_owner() == caller
  } else {
    @transfer_owner() == (old self).transfer_owner()
  }

  edit deck = @deck else fail Refusal.no_reel
  if order is :locate(cue) and cue > deck.reel.length() { fail Refusal.cue_past_end }
  if order is :transfer(passage, _) and passage.end() > deck.reel.length() {
    fail Refusal.cue_past_end
  }

  deck.give(order)
  tx.wake_all(order_given)
  @waits.answer_if_at_rest(edit tx, deck)  // A stop may cancel an order that hadn't begun.
}

// With no passage, it transfers the whole tape.
pub fn State.transfer(edit self, edit tx: Tx, caller: CallerId, passage: Passage?) {
  claim if succeeds {
    @transfer_owner() == caller
  } else {
    @transfer_owner() == (old self).transfer_owner()
  }

  whole_tape = Passage { from_mm: 0, to_mm: @loaded().reel.length_mm }
  @give(edit tx, :transfer(passage else whole_tape, caller))
}

pub fn State.advance(edit self, edit tx: Tx, ticks: Size) {
  // No tick is skipped, and only callers give orders.
  claim if old @deck is some(before) {
    @deck is some(after) and after.moves.size == before.moves.size + ticks
  }

  claim Transport.give never called
  claim @deck?.reel == (old @deck)?.reel

  edit deck = @deck else return
  for _ in 0..ticks { deck.tick() }
  @waits.answer_if_at_rest(edit tx, deck)
}

fn State.begin_wait(edit self, edit tx: Tx) -> WaitId {
  deck = @deck else fail Refusal.no_reel
  id = @waits.begin()
  @waits.answer_if_at_rest(edit tx, deck)
  id
}

fn State.end_wait(edit self, id: WaitId) { @waits.end(id) }

// A caller's wait for the deck to come to rest. It's forgotten when this is dropped.
pub unique type Wait { id: WaitId } cleanup end_wait(id)

pub fn Wait.begin() -> Wait {
  Wait { id: shared_state.change(Shared, (state, tx) => state.begin_wait(edit tx)) }
}

// The status when the deck was first at rest during this wait, if it has been.
pub fn Wait.answer(self) -> Frozen<Status>? {
  shared_state.read(Shared, state => state.waits.answer_to(@id))
}

fn end_wait(id: WaitId) {
  shared_state.change(Shared, (state, _) => state.end_wait(id))
}
