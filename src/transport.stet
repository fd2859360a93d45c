// The deck with a reel on it, one tick at a time. Nothing here waits or reads a clock. This file
// has what the deck can be told, and the claims about that. Its parts in transport/ carry the
// orders out.
//
// `position` is where the tape really is. It only feeds the physics, and every decision is made
// from `estimate`, as proofs/transport.stet shows.
//
// The claims spell their limits out, and don't name the code's constants, so that changing a
// constant can't change a rule. A tick is 8 ms, or 125 to the second.
must only panic explicitly

part transport/planning, transport/mechanism, proofs/transport

import ./estimate { Truth }
import ./governor { Braking, Course }
import ./history { Move }
import ./order { Order }
import ./output { Gate, Output }
import ./passage { Passage }
import ./reel { Marks, Reel }
import ./refusal { Refusal }
import ./sensors { Readings }
import ./tension { Acceleration }
import ./transfer { Stage, Transfer }
import ./units { Direction, Position, Span, Speed }
import ./wear { Wear }

// What the mechanism is doing. It stays in `playing` or `winding` until it has finished braking.
pub type Mode = stopped | settling(ticks_left: Size) | playing | winding

pub type Transport {
  pub readonly reel: Reel,
  pub readonly braking: Braking,
  pub readonly order: Order = :stop,
  pub readonly mode: Mode = :stopped,
  pub readonly direction: Direction = :forward,
  pub readonly speed: Speed = 0,
  pub readonly position: Position = 0,
  pub readonly tension_mn: Int,
  pub readonly readings: Readings = Readings {},
  pub readonly counter: Int = 0,  // the roller's own count, which is never corrected
  pub readonly estimate: Span = Span { low: 0, high: 0 },
  pub readonly output: Output = Output.new(),
  pub readonly wear: Wear,
  pub readonly transfer: Transfer? = none,  // the latest one, which outlasts its order
  pub readonly moves: ProofOnly<List<Move>> = proof_only([]),
  pub readonly transfer_moves: ProofOnly<List<Move>> = proof_only([]),  // those made for `transfer`
  pub readonly later_orders: ProofOnly<List<Order>> = proof_only([]),   // given since `transfer`
}
  // Whatever method is added, the tape can't move without that being recorded, and the record is
  // never rewritten. So the rules about `moves` hold from the load onward.
  claim history.leads_to(@moves, @position)
  claim every pub method {
    (old @moves).is_prefix_of(@moves) and @reel.keeps_all_of(old @reel)
  }

  // **The tape has never gone from winding to play without standing still for 200 ms.**
  claim history.has_always_settled(@moves) and @fits_recent_moves()

  // **No fragile stretch or splice has ever been crossed above its limit,** since it was marked.
  claim every move in @moves { governor.keeps_limits(move.reel, move.from, move.to) }

  // Nor is the tape above a limit now, even one that was marked since the last tick.
  claim governor.is_within_limits(@reel, @position, @speed)

  // **No pass has ever gone uncounted.**
  claim every point in 0..@reel.length() {
    @wear.sure_passes(point, @position) >= history.passes_of(@moves, point)
  }

  // **The tape never runs off either reel, and it's where the deck says it is.**
  claim @estimate.has(@position) and @estimate.high <= @reel.length()

  // **The tape is never pulled too hard,** and never goes slack.
  claim 0 < @tension_mn <= @reel.max_tension_mn

  // The tape only moves while it's playing or winding, and nothing of a wind's speed or direction
  // is ever carried into play.
  claim if @mode is :stopped | :settling(_) { @speed == 0 }
  claim if @mode is :playing { @direction is :forward and @speed <= @reel.play_speed() }

  // **Nothing restricted is heard,** even for part of a tick, and nor is a wind.
  claim if @output.is_audible {
    @mode is :playing and @speed > 0 and every restriction in @reel.restricted {
      @position < restriction.from_mm * 1000 or restriction.to_mm * 1000 < @position - @speed
    }
  }

  // A transfer only runs under its own order, and plays with no wind in between.
  claim match @order {
    :transfer(passage, owner) => @transfer is some(latest)
      and latest.passage == passage
      and latest.owner == owner
      and @later_orders.is_empty()
    else => not @is_transferring()
  }

  claim if @stage() == Stage.playing { @mode is not :winding }

  // **From a transfer until the next `play`, nothing is heard outside its passage,** beyond twice
  // the uncertainty and one tick's travel. Once another order has replaced it, nothing is at all.
  claim if @transfer is some(latest) and not @later_orders.has(:play) and @output.is_audible {
    @later_orders.is_empty()
      and latest.passage.from_mm * 1000 - 2 * @estimate.reach() < @position
      and @position - @speed < latest.passage.to_mm * 1000 + 2 * @estimate.reach()
  }

  // Why that holds: a transfer closes the gate to all but its passage, a later order other than
  // `play` shuts it, and only a `play` opens it again.
  claim @output.gate
    == if @transfer is none or @later_orders.has(:play) {
      Gate.open
    } else if @later_orders.is_empty() {
      Gate.passage_only
    } else {
      Gate.shut
    }

  // **All tape that's logged as clean was heard in that transfer, at exactly the play speed.**
  claim if @transfer is some(latest) {
    every point: Int {
      if latest.is_logged_clean(point) {
        history.was_heard_at(@transfer_moves, point, @reel.play_speed())
      }
    }
  }

  // **The log never reaches past tape that has been played,** but for a sliver at an end.
  claim if @transfer is some(latest) {
    every point in latest.passage.from_mm * 1000..latest.logged_to_mm() * 1000 {
      history.was_played_or_out_of_reach(@transfer_moves, point, @reel.length())
    }
  }

  claim @fits_unlogged_tape()

  claim @wear.passes.size == @reel.length().ceil_div(wear.um_per_metre)

  // It's never too late to brake, and braking is safe anywhere on the tape.
  claim governor.allows(@reel, @course(@direction).at(@position), @speed - @braking)
  claim @braking <= tension.safe_acceleration(@reel, @reel.whole_tape())

// Threads a reel at its start. Returns none if it couldn't be braked within its tension limit.
pub fn Transport.threaded(reel: Reel) -> Transport? {
  claim (result is none) == (tension.safe_acceleration(reel, reel.whole_tape()) == 0)
  claim if result is some(deck) {
    deck.reel == reel and deck.position == 0 and deck.is_at_rest() and deck.moves.is_empty()
  }

  claim if result is some(deck) {
    every point in 0..reel.length() { deck.wear.sure_passes(point, 0) == 0 }
  }

  braking = try Braking.of(tension.safe_acceleration(reel, reel.whole_tape()))
  Transport {
    reel,
    braking,
    tension_mn: tension.at_steady_speed(reel),
    wear: Wear.new(reel.length()),
  }
}

pub fn Transport.is_at_rest(self) -> Bool { @mode is :stopped and @order is :stop }

// Replaces the current order. Nothing moves until the next tick.
pub fn Transport.give(edit self, order: Order) {
  claim identical(self, Transport {
    ..old self,
    order,
    output: @output,
    transfer: @transfer,
    transfer_moves: @transfer_moves,
    later_orders: @later_orders,
  })

  claim @later_orders == if order is :transfer(_, _) { [] } else { old @later_orders + [order] }
  claim @output.is_audible == (old @output.is_audible and @output.gate is :open)

  // A transfer starts a new log. Any other order keeps the log, and interrupts it if it isn't done.
  claim if order is :transfer(passage, owner) {
    @transfer is some(latest)
      and latest.passage == passage
      and latest.owner == owner
      and latest.stage is :cueing
      and @transfer_moves.is_empty()
  } else {
    @transfer?.parts == (old @transfer)?.parts
      and @transfer?.passage == (old @transfer)?.passage
      and @transfer?.owner == (old @transfer)?.owner
      and @stage()
        == if (old self).is_transferring() { Stage.interrupted } else { (old self).stage() }
      and @transfer_moves == old @transfer_moves
  }

  @order = order
  @later_orders = proof_only(if order is :transfer(_, _) { [] } else { @later_orders + [order] })
  if order is :transfer(passage, owner) {
    @transfer = Transfer.new(passage, owner)
    @transfer_moves = proof_only([])
  } else if edit @transfer is some(latest) {
    latest.interrupt()
  }

  @output.follow_order(order)
}

// Adds marks, which count from this moment. Braking any harder could overstrain the tape, so marks
// that come too late for the usual braking are refused.
pub fn Transport.mark(edit self, marks: Marks) {
  // **It adds all of its marks, or none.**
  claim if succeeds { @reel.is_marked_copy(old @reel, marks) } else { identical(self, old self) }

  // **It leaves the order, the motion, the pass counts and the log as they are.**
  claim identical(self, Transport { ..old self, reel: @reel, output: @output })
  claim @output.gate == old @output.gate

  // It only changes the sound by muting tape that it may have restricted.
  claim @output.is_audible == old @output.is_audible
    or (not @output.is_audible and any restriction in marks.restricted {
      restriction.from_mm * 1000 <= @estimate.high
        and @estimate.low - @speed <= restriction.to_mm * 1000
    })

  // **Marks that fit are only refused for a limit that may be too near to brake for.**
  claim if succeeds { (old @reel).has_room_for(marks) }
  claim if (old @reel).has_room_for(marks) and (old self).is_in_time_for(marks) { succeeds }

  reel = @reel.with_marks(marks)
  course = @course(@direction)
  if not governor.can_slow_for(@reel, course, @speed, marks) { fail Refusal.too_late }

  proof governor.marks_are_in_time(@reel, course, @position, @speed, marks, reel)

  @output.follow_marks(marks, @estimate, @speed)
  @reel = reel
}

pub spec fn Transport.is_in_time_for(self, marks: Marks) -> Bool {
  (every stretch in marks.fragile {
    @is_clear_of(stretch.from_mm, stretch.to_mm, stretch.max_speed_mm_s)
  })
    and every splice in marks.splices_mm {
      @is_clear_of(splice - 50, splice + 50, @reel.splice_speed_mm_s)
    }
}

// Whether the tape is slow enough for this limit, surely past it, or a braking distance short of
// it.
spec fn Transport.is_clear_of(self, from_mm: Int, to_mm: Int, max_speed_mm_s: Int) -> Bool {
  limit = max_speed_mm_s * 8
  below = @estimate.low - to_mm * 1000
  above = from_mm * 1000 - @estimate.high
  behind = if @direction is :forward { below } else { above }
  ahead = if @direction is :forward { above } else { below }
  @speed <= limit or behind > 0 or @speed * @speed - limit * limit <= 2 * @braking * ahead
}

pub fn Transport.tick(edit self) {
  // The tape moves by just its speed, on the same reel.
  claim @position == old @position + @direction.signed(@speed) and @reel == old @reel
  claim @moves == old @moves + [(old self).move_to(@position, @estimate, @output)]
  claim @transfer_moves
    == old @transfer_moves + if old @order is :transfer(_, _) { @moves.last_items(1) } else { [] }

  // A log keeps its owner, and one that's done or interrupted grows no further.
  claim @transfer?.owner == (old @transfer)?.owner
  claim if not (old self).is_transferring() { identical(@transfer, old @transfer) }

  // **No fragile stretch or splice is crossed above its limit, in either direction.**
  claim governor.keeps_limits(@reel, old @position, @position)

  // **A change from winding to play goes through a full stop.** Play only begins from `stopped`,
  // which only follows 200 ms of settling. So does every other start, and every reversal.
  claim match old @mode {
    :stopped => @speed == 0 and @mode is not :settling(_)
    :settling(left) => @mode == if left > 1 { Mode.settling(left - 1) } else { Mode.stopped }
    :playing | :winding if @speed > 0 => @mode == old @mode
    :playing | :winding => @mode is :settling(ticks) and ticks * 8 == 200
  }

  claim if old @mode is not :stopped { @direction == old @direction }

  // **The deck never drives the tape against its order.** If the tape is going the wrong way or too
  // fast, or has been told to stop, it slows in every tick until it's still.
  claim @speed == 0 or @speed < old @speed or match old @order {
    :stop => false
    :play => @mode is :playing
    :wind(direction, speed) => @mode is :winding and @direction == direction and @speed <= speed
    :locate(_) => @mode is :winding
    :transfer(_, _) => (old self).stage()
      == if @mode is :playing { Stage.playing } else { Stage.cueing }
  }

  // It never makes up an order, and stays at rest until it's given one.
  claim @order == old @order or @is_at_rest()
  claim if (old self).is_at_rest() { @is_at_rest() }

  // **A locate is only given up at its cue,** as nearly as the deck knows where the tape is.
  claim if old @order is :locate(cue) and cue <= @reel.length() and @order != old @order {
    @is_at_rest() and (@position - cue).abs() <= 500 + 2 * @estimate.reach()
  }

  // Play is heard wherever the deck can be sure that it isn't restricted. A transfer only has to
  // let its own passage be heard, and braking from one is muted.
  claim if @mode is :playing
      and @speed > 0
      and (old self).should_sound(@position)
      and not @output.is_audible {
    any restriction in @reel.restricted {
      restriction.from_mm * 1000 <= @estimate.high and old @estimate.low <= restriction.to_mm * 1000
    }
  }

  // **No pass goes uncounted.**
  claim @wear.has_counted(old @wear, old @position, @position)

  // The speed changes by at most 2 m/s², and the reported tension is what that change causes.
  claim (@speed - old @speed).abs() * 125 * 125 <= 2_000_000
    and @tension_mn
      == tension.at(@reel, old @position, signed_change(@direction, old @speed, @speed))

  match @mode {
    :stopped => @engage()
    :settling(left) => @settle(left)
    :playing | :winding => @drive()
  }

  if @speed == 0 and @is_transferring() and @allowed_speed(@demand()) == 0 { @move_transfer_on() }
}

// Whether the order calls for sound, in a tick of play from here to `to`.
spec fn Transport.should_sound(self, to: Int) -> Bool {
  if @order is :transfer(passage, _) {
    @stage() == Stage.playing and passage.from_mm * 1000 < to and @position < passage.to_mm * 1000
  } else {
    @transfer is none or @later_orders.has(:play)
  }
}

fn Transport.course(self, direction: Direction) -> Course {
  Course { heads: @estimate, direction, braking: @braking }
}

fn Transport.stage(self) -> Stage? { @transfer?.stage }

fn Transport.is_transferring(self) -> Bool { @transfer?.is_running() else false }
