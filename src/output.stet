// When the deck is muted. It's heard while it plays tape that can't be restricted, if the gate lets
// that through. Only a tick can unmute it, but an order or a mark mutes it at once, since a caller
// may ask for the status before the next tick.
must only panic explicitly

import ./order { Order }
import ./reel { Marks, Reel }
import ./transfer { Sound, Transfer }
import ./units { Span, Speed }

// How much play the orders so far let through.
pub type Gate =
  | open          // There has been no transfer since the load, or since the last `play`.
  | passage_only  // The last order was a transfer, whose run-up and run-out are muted.
  | shut          // A `stop`, a `wind` or a `locate` has followed that transfer.

table gate_after(gate: Gate, order: Order) -> Gate {
  _                      | :play                              => :open
  _                      | :transfer(_, _)                    => :passage_only
  :open                  | :stop or :wind(_, _) or :locate(_) => :open
  :passage_only or :shut | :stop or :wind(_, _) or :locate(_) => :shut
}

pub type Output {
  pub readonly gate: Gate = :open,
  pub readonly is_audible: Bool = false,  // whether the tape that passed in the last tick was heard
}

pub fn Output.new() -> Output { Output {} }

pub fn Output.follow_order(edit self, order: Order) {
  @gate = gate_after(@gate, order)
  if @gate is not :open { @is_audible = false }
}

// The last tick was at `speed`, and ended in `heads`.
pub fn Output.follow_marks(edit self, marks: Marks, heads: Span, speed: Speed) {
  if marks.restricted.any(restriction => restriction.touches(heads.low - speed, heads.high)) {
    @is_audible = false
  }
}

// A tick has taken the heads from somewhere in `before` to somewhere in `heads`.
pub fn Output.follow_tick(
  edit self,
  reel: Reel,
  transfer: Transfer?,
  is_play: Bool,
  before: Span,
  heads: Span,
  speed: Speed,
) {
  is_let_through = match @gate {
    :open => true
    :passage_only => transfer?.wants(heads, speed) else false
    :shut => false
  }

  @is_audible = is_play
    and speed > 0
    and is_let_through
    and not reel.is_restricted_within(before.low, heads.high)
}

// How the last tick sounded, for a transfer's log.
pub fn Output.sound(self, reel: Reel, speed: Speed) -> Sound {
  if not @is_audible { return :muted }
  if speed == reel.play_speed() { :clean } else { :off_pitch }
}
