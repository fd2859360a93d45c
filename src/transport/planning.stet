// Works out what the order asks of the mechanism, from the estimate alone. It changes nothing.
part of transport

// A locate is over once the tape has stopped with its estimate this near the cue, in micrometres.
pub const cue_tolerance = 500

// A run-up needn't begin so exactly, and going back for a small miss would only wear the tape.
const run_up_tolerance = 5000

// What an order asks of the mechanism at this moment.
data Demand { mode: Mode, direction: Direction, speed: Speed }

fn Transport.demand(self) -> Demand {
  match @order {
    :stop => @demand_to_stop()
    :play => @demand_to_play()
    :wind(direction, speed) => Demand { mode: :winding, direction, speed }
    :locate(cue) => @demand_to_reach(cue, cue_tolerance)
    :transfer(passage, _) => match @stage() {
      some(:cueing) => @demand_to_run_up(passage)
      some(:playing) => @demand_to_play()
      else => @demand_to_stop()
    }
  }
}

fn Transport.demand_to_stop(self) -> Demand {
  Demand { mode: :stopped, direction: @direction, speed: 0 }
}

fn Transport.demand_to_play(self) -> Demand {
  Demand { mode: :playing, direction: :forward, speed: @reel.play_speed() }
}

// The run-up has to be long enough wherever the tape may be, so it's the front of the estimate
// that's brought to its start. If there's no room for that, the tape goes back as far as it can.
fn Transport.demand_to_run_up(self, passage: Passage) -> Demand {
  // It only lets the tape rest short of the passage.
  claim if result.direction is :forward or result.speed == 0 { @estimate.high < passage.start() }

  cue = passage.run_up_start(@reel.play_speed(), @braking) - @estimate.reach()
  if cue <= 0 {
    return Demand { mode: :winding, direction: :back, speed: units.max_speed }
  }

  @demand_to_reach(cue, run_up_tolerance)
}

// A cue that's too near to brake for is overshot, and then approached from the other side.
fn Transport.demand_to_reach(self, cue: Position, tolerance: Int) -> Demand {
  here = @estimate.middle()
  (direction, gap) = if cue >= here {
    (Direction.forward, cue - here)
  } else {
    (Direction.back, here - cue)
  }

  has_arrived = @mode is :stopped and gap <= tolerance
  speed = if has_arrived { 0 } else { governor.approach_speed(0, gap, @braking) }
  Demand { mode: :winding, direction, speed }
}

fn Transport.allowed_speed(self, demand: Demand) -> Speed {
  min(demand.speed, governor.top_speed(@reel, @course(demand.direction)))
}
