// What callers are told about the deck, in the units that they use.
must only panic explicitly

import json { Json }
import ./callers { CallerId }
import ./history
import ./pack
import ./reel { Reel }
import ./sensors { Spin }
import ./transfer { Sound, Transfer }
import ./transport { Transport }
import ./units { Position, ticks_per_second, um_per_mm }
import ./wear { um_per_metre }

// Three places, so a length in millimetres is exact.
pub type Thousandths = Decimal(3)

pub data Status {
  mode: Text,
  order: Text,
  position_mm: Thousandths,
  uncertainty_mm: Thousandths,
  true_position_mm: Thousandths,
  counter_mm: Thousandths,
  speed_mm_s: Thousandths,
  tension_mn: Int,
  muted: Bool,
  supply: ReelStatus,
  take_up: ReelStatus,
}

pub data ReelStatus { diameter_mm: Thousandths, inertia_g_cm2: Int, rpm: Thousandths }

pub Status is Json

pub fn status(deck: Transport) -> Status {
  // **The tape is where the deck says it is.**
  claim result.true_position_mm.units == deck.position
  claim (result.position_mm.units - deck.position).abs() <= result.uncertainty_mm.units

  // What it says comes from the estimate, and not from the true position, and isn't padded.
  claim result.position_mm.units == (deck.estimate.low + deck.estimate.high) / 2
  claim result.position_mm.units + result.uncertainty_mm.units == deck.estimate.high

  // **Callers only hear tape that's being played, and never a restricted part of it.**
  claim if not result.muted {
    result.mode == "playing"
      and result.speed_mm_s > 0
      and every restriction in deck.reel.restricted {
        not (restriction.from_mm * 1000
          <= result.true_position_mm.units
          <= restriction.to_mm * 1000)
      }
  }

  // **From a transfer until the next `play`, they only hear its passage,** to within twice the
  // uncertainty and a tick.
  claim if not result.muted and deck.transfer is some(latest) and not deck.later_orders.has(:play) {
    margin = 2 * result.uncertainty_mm.units + result.speed_mm_s.units / 125
    latest.passage.from_mm * 1000 - margin < result.true_position_mm.units - deck.speed
      and result.true_position_mm.units < latest.passage.to_mm * 1000 + margin
  }

  claim result.counter_mm.units == deck.counter
  claim result.speed_mm_s.units == deck.direction.signed(deck.speed) * 125
  claim result.tension_mn == deck.tension_mn
  claim result.muted == not deck.output.is_audible

  Status {
    mode: match deck.mode {
      :stopped => "stopped"
      :settling(_) => "settling"
      :playing => "playing"
      :winding => "winding"
    },
    order: match deck.order {
      :stop => "stop"
      :play => "play"
      :wind(_, _) => "wind"
      :locate(_) => "locate"
      :transfer(_, _) => "transfer"
    },
    position_mm: Thousandths.units(deck.estimate.middle()),
    uncertainty_mm: Thousandths.units(deck.estimate.reach()),
    true_position_mm: Thousandths.units(deck.position),
    counter_mm: Thousandths.units(deck.counter),
    speed_mm_s: Thousandths.units(deck.direction.signed(deck.speed * ticks_per_second)),
    tension_mn: deck.tension_mn,
    muted: not deck.output.is_audible,
    supply: reel_status(deck.reel, deck.reel.length() - deck.position, deck.readings.supply),
    take_up: reel_status(deck.reel, deck.position, deck.readings.take_up),
  }
}

fn reel_status(reel: Reel, wound: Position, spin: Spin) -> ReelStatus {
  two_pi_millionths = 6_283_185
  ReelStatus {
    diameter_mm: Thousandths.units(pack.diameter(reel, wound)),
    inertia_g_cm2: pack.inertia(reel, wound),
    rpm: Thousandths.units(spin * 60 * 1000 / two_pi_millionths),
  }
}

// Neighbouring metres that have passed the heads equally often.
pub data Passes { from_mm: Int, to_mm: Int, passes: Int }

pub Passes is Json

pub fn passes(deck: Transport) -> List<Passes> {
  // **Every metre is reported, with just the count that's kept for it.**
  claim covers(result, deck.reel.length_mm) and gives_counts(result, deck.wear.passes)

  // **No point of the tape has passed the heads more often than callers are told.**
  claim every range in result {
    every point in range.from_mm * 1000..range.to_mm * 1000 {
      range.passes >= history.passes_of(deck.moves, point)
    }
  }

  mm_per_metre = um_per_metre / um_per_mm
  var ranges = List<Passes>()
  for metre, count in deck.wear.passes {
    invariant covers(ranges, min(metre * 1000, deck.reel.length_mm))

    to_mm = min((metre + 1) * mm_per_metre, deck.reel.length_mm)
    if edit ranges.last() is some(range) and range.passes == count {
      range.to_mm = to_mm
    } else {
      ranges.push(Passes { from_mm: metre * mm_per_metre, to_mm, passes: count })
    }
  }

  ranges
}

// Whether the ranges run in order from the start of the tape to `end_mm`, with no gap or overlap,
// and with no two neighbours that could be joined.
spec fn covers(ranges: [Passes], end_mm: Int) -> Bool {
  (ranges.first()?.from_mm else 0) == 0
    and (ranges.last()?.to_mm else 0) == end_mm
    and (every range in ranges { 0 <= range.from_mm < range.to_mm <= end_mm })
    and every i in 1..ranges.size {
      ranges[i].from_mm == ranges[i - 1].to_mm and ranges[i].passes != ranges[i - 1].passes
    }
}

spec fn gives_counts(ranges: [Passes], per_metre: [Size]) -> Bool {
  every range in ranges {
    every mm in range.from_mm..range.to_mm { per_metre.get(mm / 1000) == range.passes }
  }
}

pub data TransferLog { from_mm: Int, to_mm: Int, state: Text, parts: List<LoggedPart>, own: Bool }

pub data LoggedPart { from_mm: Int, to_mm: Int, kind: Sound, at_s: Thousandths }

pub TransferLog is Json

pub fn log(transfer: Transfer, caller: CallerId) -> TransferLog {
  // Callers get just the parts that were logged, and `done` only when they cover the passage.
  claim result.from_mm == transfer.passage.from_mm and result.to_mm == transfer.passage.to_mm
  claim (result.state == "done") == (result.parts.last()?.to_mm == result.to_mm)
  claim result.parts.size == transfer.parts.size and every i, part in transfer.parts {
    told = result.parts[i]
    told.from_mm == part.from_mm
      and told.to_mm == part.to_mm
      and told.kind == part.sound
      and told.at_s.units == part.began * 8
  }

  TransferLog {
    from_mm: transfer.passage.from_mm,
    to_mm: transfer.passage.to_mm,
    state: match transfer.stage {
      :cueing | :playing => "running"
      :done => "done"
      :interrupted => "interrupted"
    },
    parts: transfer.parts.map(part => LoggedPart {
      from_mm: part.from_mm,
      to_mm: part.to_mm,
      kind: part.sound,
      at_s: Thousandths.units(part.began * (1000 / ticks_per_second)),
    }),
    own: transfer.owner == caller,
  }
}
