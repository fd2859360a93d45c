// The one deck that all connections share. A change runs on a draft, so if it's refused, the deck
// stays as it was.
must only panic explicitly

import shared_state { SharedState, Tx }
import tasks
import ./reel { Reel }
import ./transport { Order, Transport }

pub const order_given = tasks.Notify.new()
pub const came_to_rest = tasks.Notify.new()

pub shared port Shared = SharedState<State>

pub type State { deck: Transport? = none }
  // No command swaps the reel or forgets what its tape has been through, and a reel only comes off
  // once it has stopped and settled.
  claim every method {
    if old @deck is some(before) {
      match @deck {
        some(after) => after.reel == before.reel and before.moves.is_prefix_of(after.moves)
        none => before.mode is :stopped and before.order is :stop
      }
    }
  }

pub table Refusal | message: Str {
  no_reel         | "no reel is loaded"
  already_loaded  | "unload the current reel first"
  too_heavy       | "these reels can't be moved within that tension"
  moving          | "stop the tape first"
  past_end        | "that cue is past the end of the tape"
}

pub fn new() -> SharedState<State> { shared_state.new(State {}) }

pub fn is_at_rest() -> Bool { shared_state.read(Shared, state => state.is_at_rest()) }

pub fn State.loaded(self) -> read Transport { @deck else fail Refusal.no_reel }

fn State.is_at_rest(self) -> Bool { @deck?.is_at_rest() else true }

pub fn State.load(edit self, reel: Reel) {
  // The deck guards just the reel that was described, and never swaps one that's already on it.
  claim if succeeds {
    old @deck is none and @deck is some(deck) and deck.reel == reel and deck.moves.is_empty()
  }

  claim succeeds == (old @deck is none and Transport.threaded(reel) is not none)

  if @deck is not none { fail Refusal.already_loaded }
  @deck = Transport.threaded(reel) else fail Refusal.too_heavy
}

pub fn State.unload(edit self) {
  claim succeeds == (old @deck is some(deck) and deck.is_at_rest())
  claim if succeeds { @deck is none }

  if not @loaded().is_at_rest() { fail Refusal.moving }
  @deck = none
}

pub fn State.give(edit self, edit tx: Tx, order: Order) {
  // Any order is taken just as it's given, unless it's for a cue that isn't on the tape.
  claim succeeds
    == (old @deck is some(deck) and if order is :locate(cue) { cue <= deck.reel.length_mm * 1000 })
  claim if succeeds {
    old @deck is some(before)
      and @deck is some(after)
      and after.order == order
      and after.moves == before.moves
  }

  edit deck = @deck else fail Refusal.no_reel
  if order is :locate(cue) and cue > deck.reel.length() { fail Refusal.past_end }
  deck.give(order)
  tx.wake_all(order_given)
}

pub fn State.advance(edit self, edit tx: Tx, ticks: Size) {
  // No tick is skipped, and only callers give orders.
  claim if old @deck is some(before) {
    @deck is some(after) and after.moves.size == before.moves.size + ticks
  }

  claim Transport.give never called

  edit deck = @deck else return
  for _ in 0..ticks { deck.tick() }
  if deck.is_at_rest() { tx.wake_all(came_to_rest) }
}
