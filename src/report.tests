import math { pi }
import ./order { Order }
import ./passage { Passage }
import ./units { max_speed }

const standard = Reel { length_mm: 762_000 }

// Returns the status after giving each order for that many ticks.
fn status_after(orders: [(Order, Int)]) -> Status {
  var deck = Transport.threaded(standard) else panic("it's light enough")
  for (order, ticks) in orders {
    deck.give(order)
    for _ in 0..ticks { deck.tick() }
  }

  status(deck)
}

fn names_after(orders: [(Order, Int)]) -> Text {
  now = status_after(orders)
  "{now.mode} {now.order}"
}

expect names_after([]) == "stopped stop"
expect names_after([(:play, 9)]) == "playing play"
expect names_after([(:wind(:forward, max_speed), 9)]) == "winding wind"
expect names_after([(:locate(9_000_000), 9)]) == "winding locate"
expect names_after([(:wind(:forward, max_speed), 99), (:play, 9)]) == "winding play"

expect names_after([(:transfer(Passage { from_mm: 0, to_mm: 900 }, callers.anyone()), 9)])
  == "playing transfer"

expect names_after([(:play, 2), (:stop, 9)]) == "settling stop"

fn float(number: Thousandths) -> F64 { F64(number.units) / 1000.0 }

fn is_close(actual: F64, exact: F64) -> Bool { (actual - exact).abs() <= exact / 1000.0 }

test "each reel's size, inertia and rpm fit the tape that's on it, and the tape's speed" {
  now = status_after([(each(Order.play, :wind(:forward, max_speed)), each(100, 5000))])
  taken_up_mm = float(now.true_position_mm)
  for (reel, wound_mm) in [(now.take_up, taken_up_mm), (now.supply, 762_000.0 - taken_up_mm)] {
    diameter_mm = (114.0 * 114.0 + 4.0 * wound_mm * 0.05 / pi).sqrt()
    tape_grams = wound_mm * 0.05 * 6.35 * 0.0014
    ring_cm2 = (diameter_mm * diameter_mm + 114.0 * 114.0) / 800.0
    expect is_close(float(reel.diameter_mm), diameter_mm)
    expect is_close(F64(reel.inertia_g_cm2), 20_000.0 + tape_grams * ring_cm2)
    expect is_close(float(reel.rpm), float(now.speed_mm_s) * 60.0 / (pi * diameter_mm))
  }
}

test "the counter falls behind by up to 2%, and counts down when the tape winds back" {
  there = status_after([(:wind(:forward, max_speed), 5000)])
  lost = float(there.true_position_mm) - float(there.counter_mm)
  expect 0.019 < lost / float(there.true_position_mm) <= 0.02

  back = status_after([(:wind(:forward, max_speed), 5000), (:wind(:back, max_speed), 9000)])
  expect back.mode == "stopped" and back.counter_mm.abs() < 100
}
