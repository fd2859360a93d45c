import ./callers
import ./reel { Fragile, HubDiameter, Inertia, PlaySpeed, Restricted, Tension, Thickness, Width }
import ./transfer { Part, Sound }
import ./units { max_speed, ticks_per_second }

const short_reel = Reel { length_mm: 60_000 }

fn threaded(reel: Reel) -> Transport { Transport.threaded(reel) else panic("it's light enough") }

fn Transport.run_for(edit self, order: Order, seconds: Int) {
  @give(order)
  for _ in 0..seconds * ticks_per_second { @tick() }
}

// Carries an order out, and calls `watch` after each tick.
fn Transport.finish(edit self, order: Order, watch: fn(Transport)) {
  @give(order)
  for _ in 0..1_000_000 {
    @tick()
    watch(self)
    if @is_at_rest() { return }
  }

  panic("the deck never came to rest")
}

test "play runs at exactly the reel's speed" {
  speeds: [(PlaySpeed, Int); 5] = [(1.875, 15), (3.75, 30), (7.5, 60), (15, 120), (30, 240)]
  (play_ips, inches_in_8_seconds) = speeds[each(0..5)]
  var deck = threaded(Reel { ..short_reel, play_ips })
  deck.run_for(:play, 1)
  start = deck.position
  deck.run_for(:play, 8)
  expect deck.position - start == inches_in_8_seconds * 25_400
}

test "a wind reaches top speed, and stops by itself within 2 mm of each end" {
  var deck = threaded(short_reel), fastest = 0
  deck.finish(:wind(:forward, max_speed), now => fastest = max(fastest, now.speed))
  expect fastest == max_speed and 59_998_000 <= deck.position <= 60_000_000

  deck.finish(:wind(:back, max_speed), _ => {})
  expect deck.position <= 2000
}

test "an order with nowhere to go ends at once" {
  var deck = threaded(short_reel)
  deck.give(:wind(:back, max_speed))
  deck.tick()
  expect deck.is_at_rest() and deck.position == 0
}

test "play after a wind waits for the tape to stop, and to settle for 200 ms" {
  var deck = threaded(short_reel)
  deck.run_for(:wind(:forward, max_speed), 8)
  deck.run_for(:wind(each(Direction.all), each(1524, max_speed)), 6)
  expect deck.mode is :winding and deck.speed > 0

  deck.give(:play)
  var ticks_still = 0
  while deck.mode is not :playing {
    ticks_still = if deck.speed == 0 { ticks_still + 1 } else { 0 }
    deck.tick()
  }

  // It takes one more tick of 8 ms to engage play.
  expect ticks_still * 8 == 200 + 8
}

test "tension rises while the speed changes, and falls back" {
  var deck = threaded(short_reel)
  deck.run_for(:wind(:forward, max_speed), 1)
  expect 1200 < deck.tension_mn <= 1500
  deck.run_for(:wind(:forward, max_speed), 4)
  expect deck.tension_mn == 500
  deck.run_for(:stop, 1)
  expect 1200 < deck.tension_mn <= 1500
  deck.run_for(:stop, 4)
  expect deck.tension_mn == 500 and deck.is_at_rest()
}

// Runs the whole tape in one direction, and returns its speed in mm/s as it reaches each place.
fn speeds_at(reel: Reel, order: Order, places_mm: [Int]) -> List<Int> {
  var deck = threaded(reel), speeds = List.filled(places_mm.size, 0)
  if order is :wind(:back, _) {
    deck.finish(:wind(:forward, max_speed), _ => {})
  }

  deck.finish(order, now => {
    before = now.position - now.direction.signed(now.speed)
    for index, place in places_mm {
      if min(before, now.position) <= place * 1000 <= max(before, now.position) {
        speeds[index] = now.speed / 8
      }
    }
  })

  speeds
}

test "a wind slows for fragile stretches and splices, either way, and speeds up between them" {
  reel = Reel {
    length_mm: 150_000,
    fragile: [
      Fragile { from_mm: 41_000, to_mm: 41_000, max_speed_mm_s: 20 },
      Fragile { from_mm: 40_000, to_mm: 42_000, max_speed_mm_s: 100 },
    ],
    splices_mm: [110_000],
  }

  places = [20_000, 40_000, 41_000, 42_000, 75_000, 109_950, 110_050, 130_000]
  expect speeds_at(reel, :wind(each(Direction.all), max_speed), places)
    == [5000, 100, 20, 100, 5000, 400, 400, 5000]
}

test "a splice is taken at the speed that its reel allows, and no slower" {
  splice_speed_mm_s = each(10, 3000)
  reel = Reel { ..short_reel, splices_mm: [30_000], splice_speed_mm_s }
  expect speeds_at(reel, :wind(each(Direction.all), max_speed), [30_000]) == [splice_speed_mm_s]
}

test "play slows for a fragile stretch, but not for a splice that's rated above its speed" {
  reel = Reel {
    length_mm: 5000,
    fragile: [Fragile { from_mm: 0, to_mm: 1000, max_speed_mm_s: 50 }],
    splices_mm: [3000],
  }

  expect speeds_at(reel, :play, [100, 1000, 1100, 3000]) == [50, 50, 190, 190]
}

test "a locate stops within half a millimetre of its cue, from either side" {
  var deck = threaded(Reel { length_mm: 762_000 })
  for cue_mm in [500_000, 499_999, 500_001, 12_345, 762_000, 761_000, 0] {
    deck.finish(:locate(cue_mm * 1000), _ => {})
    expect (deck.position - cue_mm * 1000).abs() <= 500
  }
}

test "a locate that has to crawl to its cue still stops within 1.2 mm of it" {
  fragile = Fragile { from_mm: 384_000, to_mm: 388_000, max_speed_mm_s: 10 }
  var deck = threaded(Reel { length_mm: 762_000, fragile: [fragile] })
  deck.finish(:locate(386_000_000), _ => {})
  expect (deck.position - 386_000_000).abs() <= deck.estimate.reach() <= 1200
}

test "a locate goes by where the deck believes the tape is" {
  // The tape is really 5 mm short of the estimate's middle.
  estimate = Span { low: 30_000_000, high: 30_020_000 }
  unsure = Transport { ..threaded(short_reel), position: 30_005_000, estimate }

  var deck = copy unsure
  deck.finish(:locate(30_010_000), _ => {})
  expect deck.position == unsure.position

  deck.give(:locate(unsure.position))
  deck.tick()
  expect deck.mode is :winding and deck.direction is :back
}

test "a cue that's too near to brake for is overshot, and then reached" {
  var deck = threaded(short_reel), furthest = 0
  deck.run_for(:wind(:forward, max_speed), 5)
  cue = deck.position + 100_000
  deck.finish(:locate(cue), now => furthest = max(furthest, now.position))
  expect furthest > cue + 5_000_000 and (deck.position - cue).abs() <= 500
}

test "play is muted through restricted tape, and for at most 3 mm around it" {
  reel = Reel {
    length_mm: 5000,
    restricted: [
      Restricted { from_mm: 3000, to_mm: 3000 },  // shorter than a tick
      Restricted { from_mm: 1500, to_mm: 2000 },
      Restricted { from_mm: 1000, to_mm: 1600 },
    ],
  }

  var deck = threaded(reel), was_audible = false, edges = List<Int>()
  deck.finish(:play, now => {
    if now.output.is_audible != was_audible { edges.push(now.position - now.speed) }
    was_audible = now.output.is_audible
  })

  expect edges.size == 6 and edges[0] == 0 and edges[5] == deck.position
  expect 997_000 <= edges[1] < 1_000_000 and 2_000_000 < edges[2] <= 2_003_000
  expect 2_997_000 <= edges[3] < 3_000_000 and 3_000_000 < edges[4] <= 3_003_000
}

test "a wind is never heard, even at play speed" {
  var deck = threaded(Reel { length_mm: 2000 })
  deck.finish(:wind(:forward, 1524), now => { expect not now.output.is_audible })
}

// ## Transfers

fn transfer_of(from_mm: Int, to_mm: Int) -> Order {
  :transfer(Passage { from_mm, to_mm }, callers.anyone())
}

// How far the tape goes after a `stop` at play speed.
fn Transport.braking_distance(self) -> Int {
  var speed = @reel.play_speed(), distance = 0
  while speed > 0 {
    speed = max(speed - @braking, 0)
    distance += speed
  }

  distance
}

test "a transfer plays all of its passage once, at play speed, from any place or motion" {
  speeds: [PlaySpeed; 3] = [1.875, 7.5, 30]
  var deck = threaded(Reel { ..short_reel, play_ips: speeds[each(0..3)] })
  deck.finish(:locate(each(0, 19_700, 19_990, 20_500, 40_000) * 1000), _ => {})
  deck.run_for(each(Order.stop, :play, :wind(:forward, max_speed), :wind(:back, max_speed)), 1)

  var heard = List<Span>()
  deck.finish(transfer_of(20_000, 21_000), now => {
    if now.output.is_audible {
      expect now.speed == now.reel.play_speed()
      heard.push(Span { low: now.position - now.speed, high: now.position })
    }
  })

  expect heard[0].has(20_000_000) or heard[1].has(20_000_000)
  expect heard.last_items(2).any(tick => tick.has(21_000_000))
  for i in 1..heard.size { expect heard[i].low == heard[i - 1].high }
  expect 0 <= deck.position - 21_000_000 <= deck.braking_distance() + 100_000
}

test "a transfer mutes the tape as it's given, and only a play that replaces it is heard" {
  var deck = threaded(Reel { ..short_reel, play_ips: 30, max_tension_mn: 100 })
  deck.run_for(:play, 1)
  expect deck.output.is_audible
  deck.give(transfer_of(10_000, 11_000))
  while deck.mode is not :playing or deck.position < 8_000_000 {
    expect not deck.output.is_audible
    deck.tick()
  }

  order = each(Order.play, :stop)
  deck.give(order)
  deck.tick()
  expect deck.output.is_audible == (order is :play)
}

test "play that's still braking for a transfer stays muted when that transfer is replaced" {
  var deck = threaded(short_reel)
  deck.run_for(:play, 1)
  deck.give(transfer_of(0, 1000))
  order = each(Order.stop, :wind(:back, max_speed), :locate(5_000_000))
  deck.finish(order, now => { expect not now.output.is_audible })

  deck.check_transfer(Passage { from_mm: 100, to_mm: 1000 })
  expect deck.transfer is some(latest) and latest.parts.all(part => part.sound is :clean)
}

test "a transfer with no room for a run-up starts from the very start of the tape" {
  var deck = threaded(short_reel), starts = 0
  deck.finish(:locate(each(1, 3, 5000) * 1000), _ => {})
  deck.finish(transfer_of(each(0, 10), 100), now => {
    if now.mode is :playing and now.speed == 0 {
      expect now.position <= 2 * now.estimate.reach() + 1 <= 200
      starts += 1
    }
  })

  expect starts == 1
}

// ## Marks that are added after the load

fn limit_at(from_mm: Int, to_mm: Int, max_speed_mm_s: Int) -> Marks {
  Marks { fragile: [Fragile { from_mm, to_mm, max_speed_mm_s }] }
}

test "a limit at the heads is too late for tape that's over it at all, until the tape stops" {
  var deck = threaded(short_reel)
  deck.run_for(:play, 1)
  expect deck.mark(limit_at(0, 1000, 190)) fails Refusal.too_late
  expect deck.reel == short_reel
  deck.mark(limit_at(0, 1000, 191))

  deck.finish(:stop, _ => {})
  deck.mark(limit_at(0, 1000, 1))
  deck.run_for(:play, 1)
  expect deck.speed == 8
}

test "the nearest limit that a wind takes is at its braking distance, and is kept to" {
  direction = each(Direction.all)
  var deck = threaded(short_reel)
  deck.finish(:locate(if direction is :forward { 0 } else { 60_000_000 }), _ => {})
  deck.run_for(:wind(direction, max_speed), 5)
  expect deck.speed == max_speed

  var place_mm = deck.position / 1000 + direction.signed(1)
  while not deck.takes(limit_at(place_mm, place_mm, 100)) { place_mm += direction.signed(1) }
  braking_mm = (5000 * 5000 - 100 * 100) * 64 / (2 * deck.braking * 1000)
  expect 0 <= (place_mm - deck.position / 1000).abs() - braking_mm <= 2

  deck.finish(deck.order, now => now.check_last_move())
  expect (deck.position > place_mm * 1000) == (direction is :forward)
}

// Adds the marks, unless it's too late.
fn Transport.takes(edit self, marks: Marks) -> Bool {
  @mark(marks) catch :too_late { return false }
  true
}

// Checks the last tick against the description, by the true position.
fn Transport.check_last_move(self) {
  from = @position - @direction.signed(@speed)
  @check_marks_between(min(from, @position), max(from, @position))
}

fn Transport.check_marks_between(self, low: Int, high: Int) {
  for stretch in @reel.fragile {
    if stretch.from_mm * 1000 <= high and low <= stretch.to_mm * 1000 {
      expect @speed <= stretch.max_speed_mm_s * 8
    }
  }

  for splice in @reel.splices_mm {
    if low - 50_000 <= splice * 1000 <= high + 50_000 {
      expect @speed <= @reel.splice_speed_mm_s * 8
    }
  }

  for restriction in @reel.restricted {
    if restriction.from_mm * 1000 <= high and low <= restriction.to_mm * 1000 {
      expect not @output.is_audible
    }
  }

  expect @tension_mn <= @reel.max_tension_mn
}

test "a repeat of a mark is taken at any moment, even while the tape brakes for it" {
  marks = Marks { ..limit_at(20_000, each(20_000, 20_300), 100), splices_mm: [40_000] }
  var deck = threaded(short_reel)
  deck.mark(marks)
  for direction in Direction.all {
    deck.finish(:wind(direction, max_speed), now => {
      var marked = copy now
      expect marked.takes(marks)
    })
  }
}

test "restricting the tape at the heads mutes it at once, and restricting other tape doesn't" {
  var deck = threaded(short_reel)
  deck.run_for(:play, 1)
  here_mm = deck.position / 1000
  for place_mm in [here_mm - 3, here_mm + 2] {
    deck.mark(Marks { restricted: [Restricted { from_mm: place_mm, to_mm: place_mm }] })
  }

  expect deck.output.is_audible
  deck.mark(Marks { restricted: [Restricted { from_mm: here_mm, to_mm: here_mm }] })
  expect not deck.output.is_audible and deck.order is :play
}

// ## Generated sessions
// The proofs say that the deck does no harm. These also check that it gets its work done.

type Percent = Int where 0 <= it <= 100
type Ticks = Int where 0 <= it <= 400
type ShortLength = Int where 1 <= it <= 4000
type BriskSpeed = Int where 20 <= it <= 5000  // Slower ones only make a session longer.

// An order that suits a reel of any length.
type Plan = stop | play | wind(Direction, Speed) | locate(Percent)

// A reel of any make. Its marks are placed by percentages, so that they're always on the tape.
data Make {
  length_mm: ShortLength,
  thickness_um: Thickness,
  width_um: Width,
  hub_diameter_mm: HubDiameter,
  empty_inertia_g_cm2: Inertia,
  max_tension_mn: Tension,
  play_ips: PlaySpeed,
  fragile: [(Percent, Percent, BriskSpeed); 2],
  splice: Percent,
  restricted: (Percent, Percent),
}

fn Make.place(self, percent: Percent) -> Int { @length_mm * percent / 100 }

fn Make.reel(self) -> Reel {
  (one_end, other_end) = @restricted
  Reel {
    length_mm: @length_mm,
    thickness_um: @thickness_um,
    width_um: @width_um,
    hub_diameter_mm: @hub_diameter_mm,
    empty_inertia_g_cm2: @empty_inertia_g_cm2,
    max_tension_mn: @max_tension_mn,
    play_ips: @play_ips,
    fragile: @fragile.map(((a, b, max_speed_mm_s)) => {
      Fragile { from_mm: @place(min(a, b)), to_mm: @place(max(a, b)), max_speed_mm_s }
    }),
    splices_mm: [@place(@splice)],
    restricted: [
      Restricted {
        from_mm: @place(min(one_end, other_end)),
        to_mm: @place(max(one_end, other_end)),
      },
    ],
  }
}

fn Make.order(self, plan: Plan) -> Order {
  match plan {
    :stop => :stop
    :play => :play
    :wind(direction, speed) => :wind(direction, speed)
    :locate(percent) => :locate(@place(percent) * 1000)
  }
}

// Returns the deck after each plan has had its ticks, or none if the reel is too heavy.
fn Make.after(self, plans: [(Plan, Ticks)]) -> Transport? {
  var deck = try Transport.threaded(@reel())
  for (plan, ticks) in plans {
    deck.give(@order(plan))
    for _ in 0..ticks { deck.tick() }
  }

  deck
}

test "whatever came before, a locate comes to rest at its cue" (
  make: Make,
  plans: [(Plan, Ticks); 6],
  cue: Percent,
) {
  var deck = make.after(plans) else return
  deck.finish(make.order(:locate(cue)), _ => {})
  miss = (deck.position - make.place(cue) * 1000).abs()
  expect miss <= 500 + 2 * deck.estimate.reach()
  expect deck.estimate.reach() <= 10_000
}

test "whatever came before, a play or a wind comes to rest at its end of the tape" (
  make: Make,
  plans: [(Plan, Ticks); 6],
  wind: Direction?,
) {
  var deck = make.after(plans) else return
  order = if wind is some(direction) { Order.wind(direction, max_speed) } else { Order.play }
  deck.finish(order, _ => {})
  left = if wind == Direction.back { deck.position } else { make.length_mm * 1000 - deck.position }
  expect left <= 2 * deck.estimate.reach() + 1 and deck.estimate.reach() <= 10_000
}

// ## Transfers, checked against what really happened to the tape

// One tick of a transfer's play. `doubt` is twice the uncertainty at its start, and `reported` is
// the estimate at its end.
data Played { from: Int, to: Int, sound: Sound, doubt: Int, reported: Span }

fn Transport.last_played(self, doubt: Int) -> Played {
  heard = if @speed == @reel.play_speed() { Sound.clean } else { Sound.off_pitch }
  sound = if @output.is_audible { heard } else { Sound.muted }
  Played { from: @position - @speed, to: @position, sound, doubt, reported: @estimate }
}

table is_no_better(logged: Sound, heard: Sound) -> Bool {
  :muted     | _                    => true
  :off_pitch | :clean or :off_pitch => true
  :clean     | :clean               => true
  _          | _                    => false
}

// No tape is logged as better than it sounded.
fn check_sounds(parts: [Part], played: [Played]) {
  for part in parts {
    for tick in played {
      if part.from_mm * 1000 < tick.to and tick.from < part.to_mm * 1000 {
        expect is_no_better(part.sound, tick.sound)
      }
    }
  }
}

// Runs a transfer to its end, and returns each tick from the start of the run-up.
fn Transport.transfer_and_watch(edit self, passage: Passage) -> List<Played> {
  var played = List<Played>(), doubt = 0, has_stopped = @mode is :stopped
  @finish(:transfer(passage, callers.anyone()), now => {
    if now.mode is :stopped { has_stopped = true }
    if has_stopped and now.mode is :playing and now.speed > 0 {
      played.push(now.last_played(doubt))
    }

    doubt = 2 * now.estimate.reach()
    if now.output.is_audible {
      expect has_stopped and passage.from_mm * 1000 - doubt <= now.position
      expect now.position - now.speed <= passage.to_mm * 1000 + doubt
    }

    latest = now.transfer else panic("it was given")
    if latest.stage is :playing and latest.parts.last() is some(part) {
      expect 0 <= now.position - part.to_mm * 1000 <= doubt + 1000
    }
  })

  played
}

// Whether a speed limit or an end of the tape is near enough to keep this tick from play speed.
fn Transport.is_held_back(self, tick: Played) -> Bool {
  near = @braking_distance() + 2 * @reel.play_speed() + tick.doubt + 20_000
  (low, high) = (tick.from - near, tick.to + near)
  mm_per_second = @reel.play_speed() / 8
  low <= 0
    or high >= @reel.length()
    or @reel.fragile.any(stretch => {
      stretch.max_speed_mm_s <= mm_per_second
        and stretch.from_mm * 1000 <= high
        and low <= stretch.to_mm * 1000
    })
    or @reel.splices_mm.any(splice => {
      @reel.splice_speed_mm_s <= mm_per_second and low - 50_000 <= splice * 1000 <= high + 50_000
    })
}

fn Transport.check_motion(self, passage: Passage, played: [Played]) {
  (start, end) = (passage.from_mm * 1000, passage.to_mm * 1000)
  first = played[0]
  expect first.from <= max(start, first.doubt + 1)
  expect @position >= min(end, @reel.length() - 2 * @estimate.reach() - 1)
  expect max(start - first.from, @position - end) <= @braking_distance() + 100_000
  for index, tick in played {
    if index > 0 { expect tick.from == played[index - 1].to }
    if start < tick.to and tick.from < end and tick.to - tick.from != @reel.play_speed() {
      expect @is_held_back(tick)
    }
  }
}

fn Transport.check_log(self, passage: Passage, played: [Played]) {
  latest = @transfer else panic("it was given")
  parts = latest.parts
  expect latest.stage is :done and parts[0].began == 0
  expect parts[0].from_mm == passage.from_mm and parts[parts.size - 1].to_mm == passage.to_mm
  expect parts.all(part => part.from_mm < part.to_mm)
  check_sounds(parts, played)

  // Each edge is near a real change to that sound, which came at the time that's logged.
  last_short = played.find_last_where(tick => tick.reported.high <= passage.from_mm * 1000)
  first = (last_short else -1) + 1
  for index in 1..parts.size {
    part = parts[index]
    expect part.from_mm == parts[index - 1].to_mm and part.sound != parts[index - 1].sound
    expect part.began > parts[index - 1].began

    (before, tick) = (played[first + part.began - 1], played[first + part.began])
    expect tick.sound == part.sound and before.sound != part.sound
    expect (tick.from - part.from_mm * 1000).abs() <= tick.doubt + 1000
  }
}

fn Transport.check_transfer(edit self, passage: Passage) {
  played = @transfer_and_watch(passage)
  @check_motion(passage, played)
  @check_log(passage, played)
}

test "whatever came before, a transfer plays its passage and logs what really happened" (
  make: Make,
  plans: [(Plan, Ticks); 3],
  ends: (Percent, Percent),
) {
  var deck = make.after(plans) else return
  from_mm = min(make.place(min(ends.0, ends.1)), make.length_mm - 1)
  to_mm = max(make.place(max(ends.0, ends.1)), from_mm + 1)
  deck.check_transfer(Passage { from_mm, to_mm })
}

type Offset = Int where 0 <= it <= 400
type Crawl = Int where 5 <= it <= 60

test "a transfer does as well where the deck is least sure, after a crawl on the longest reel" (
  play_ips: PlaySpeed,
  thickness_um: Thickness,
  place: Percent,
  max_speed_mm_s: Crawl,
  marks: [(Offset, Offset); 3],
) {
  // The deck starts 400 mm into an 800 mm window, which may be at either end of the tape.
  base = (5_000_000 - 800) * place / 100
  spans = marks.map(((from, size)) => (base + from, base + from + size))
  reel = Reel {
    length_mm: 5_000_000,
    thickness_um,
    hub_diameter_mm: 150,
    max_tension_mn: 20_000,
    play_ips,
    fragile: [Fragile { from_mm: spans[0].0, to_mm: spans[0].1, max_speed_mm_s }],
    restricted: [Restricted { from_mm: spans[1].0, to_mm: spans[1].1 }],
  }

  position = (base + 400) * 1000
  var deck = Transport { ..threaded(reel), position, estimate: Span.at(position) }
  (from_mm, to_mm) = spans[2]
  deck.check_transfer(Passage { from_mm, to_mm: max(to_mm, from_mm + 1) })
}

test "a run-up isn't too long, even where a long crawl has left the deck over 20 mm unsure" {
  fragile = Fragile { from_mm: 2_400_000, to_mm: 2_600_000, max_speed_mm_s: 7 }
  reel = Reel {
    length_mm: 5_000_000,
    thickness_um: 100,
    hub_diameter_mm: 150,
    max_tension_mn: 20_000,
    fragile: [fragile],
  }

  position = 2_500_000_000
  var deck = Transport { ..threaded(reel), position, estimate: Span.at(position) }
  deck.give(:wind(each(Direction.all), max_speed))
  for _ in 0..200_000 {
    if deck.estimate.reach() > 20_000 { break }
    deck.tick()
  }

  expect deck.estimate.reach() > 20_000
  from_mm = deck.position / 1000 + 100
  deck.check_transfer(Passage { from_mm, to_mm: from_mm + 100 })
}

// ## Generated marks, near the heads of running tape

type FewTicks = Int where 0 <= it <= 100
type Nearby = Int where -100 <= it <= 300
type Extent = Int where 0 <= it <= 60
type NewMark = fragile(Nearby, Extent, BriskSpeed) | splice(Nearby) | restricted(Nearby, Extent)

// The place on the tape that's nearest to that far ahead of the heads.
fn Transport.ahead_mm(self, distance_mm: Int) -> Int {
  (@position / 1000 + @direction.signed(1) * distance_mm).clamp(0, @reel.length_mm)
}

fn Transport.marks_for(self, mark: NewMark) -> Marks {
  match mark {
    :fragile(near, extent, limit) => {
      (one_end, other_end) = (@ahead_mm(near), @ahead_mm(near + extent))
      limit_at(min(one_end, other_end), max(one_end, other_end), limit)
    }
    :splice(near) => Marks { splices_mm: [@ahead_mm(near)] }
    :restricted(near, extent) => {
      (one_end, other_end) = (@ahead_mm(near), @ahead_mm(near + extent))
      Marks {
        restricted: [
          Restricted { from_mm: min(one_end, other_end), to_mm: max(one_end, other_end) },
        ],
      }
    }
  }
}

test "whenever a mark is taken, the tape keeps to it from then on" (
  make: Make,
  steps: [(Plan, FewTicks, NewMark, Ticks); 5],
) {
  var deck = make.after([]) else return
  for (plan, ticks_before, mark, ticks_after) in steps {
    deck.give(make.order(plan))
    for tick in 0..=ticks_before + ticks_after {
      deck.tick()
      deck.check_last_move()
      if tick == ticks_before {
        expect deck.takes(deck.marks_for(mark))
          or (deck.speed > 0 and mark is not :restricted(_, _))
        deck.check_marks_between(deck.position, deck.position)
      }
    }
  }
}

test "a transfer that's marked as it runs still ends, and never logs tape as better than it was" (
  make: Make,
  steps: [(Ticks, NewMark); 5],
) {
  var deck = make.after([]) else return
  var played = List<Played>(), ticks = 0
  deck.give(transfer_of(0, make.length_mm))
  while not deck.is_at_rest() {
    for (tick, mark) in steps {
      if tick == ticks { _ = deck.takes(deck.marks_for(mark)) }
    }

    doubt = 2 * deck.estimate.reach()
    deck.tick()
    deck.check_last_move()
    ticks += 1
    if deck.speed > 0 { played.push(deck.last_played(doubt)) }
  }

  latest = deck.transfer else panic("it was given")
  expect latest.stage is :done
  check_sounds(latest.parts, played)
}
