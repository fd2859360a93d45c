// The one deck that all connections share. A change runs on a draft, so if it's refused, the deck
// stays as it was.
must only panic explicitly

import shared_state { SharedState, Tx }
import tasks
import ./reel { Reel }
import ./transport { Order, Transport }

pub const order_given = tasks.Notify.new()
pub const came_to_rest = tasks.Notify.new()

pub shared port Shared = SharedState<State>

pub type State { deck: Transport? = none }

pub table Refusal | message: Str {
  no_reel         | "no reel is loaded"
  already_loaded  | "unload the current reel first"
  too_heavy       | "these reels can't be moved within that tension"
  moving          | "stop the tape first"
  past_end        | "that cue is past the end of the tape"
}

pub fn new() -> SharedState<State> { shared_state.new(State {}) }

pub fn is_at_rest() -> Bool { shared_state.read(Shared, state => state.is_at_rest()) }

pub fn State.loaded(self) -> read Transport { @deck else fail Refusal.no_reel }

fn State.is_at_rest(self) -> Bool { @deck?.is_at_rest() else true }

pub fn State.load(edit self, reel: Reel) {
  // The deck guards just the reel that was described, and never swaps one that's already on it.
  claim if succeeds {
    old @deck is none and @deck is some(deck) and deck.reel == reel
  }

  if @deck is not none { fail Refusal.already_loaded }
  @deck = Transport.threaded(reel) else fail Refusal.too_heavy
}

pub fn State.unload(edit self) {
  if not @loaded().is_at_rest() { fail Refusal.moving }
  @deck = none
}

pub fn State.give(edit self, edit tx: Tx, order: Order) {
  edit deck = @deck else fail Refusal.no_reel
  if order is :locate(cue) and cue > deck.reel.length() { fail Refusal.past_end }
  deck.give(order)
  tx.wake_all(order_given)
}

pub fn State.advance(edit self, edit tx: Tx, ticks: Size) {
  edit deck = @deck else return
  for _ in 0..ticks { deck.tick() }
  if deck.is_at_rest() { tx.wake_all(came_to_rest) }
}
