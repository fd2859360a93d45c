// The one deck that all connections share. A change runs on a draft, so if it's refused, the deck
// stays as it was.
import shared_state { SharedState }
import ./tension
import ./reel { Reel }

pub shared port Shared = SharedState<State>

pub type State { reel: Reel? = none }

pub table Refusal | message: Str {
  no_reel         | "no reel is loaded"
  already_loaded  | "unload the current reel first"
  too_heavy       | "these reels can't be moved within that tension"
}

pub fn new() -> SharedState<State> { shared_state.new(State {}) }

pub fn State.load(edit self, reel: Reel) {
  if @reel is not none { fail Refusal.already_loaded }
  if tension.safe_acceleration(reel, reel.whole_tape()) == 0 { fail Refusal.too_heavy }
  @reel = reel
}

pub fn State.unload(edit self) {
  if @reel is none { fail Refusal.no_reel }
  @reel = none
}

pub fn State.loaded(self) -> read Reel { @reel else fail Refusal.no_reel }
