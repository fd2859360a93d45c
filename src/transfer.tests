// Each tick is its sound, and the low and high ends of the estimate after it, in micrometres.
type Tick = (Sound, Int, Int)

// Starts to play the passage from 10 to 20 mm.
fn playing_from(low: Int, high: Int) -> Transfer {
  var transfer = Transfer.new(Passage { from_mm: 10, to_mm: 20 }, callers.anyone())
  transfer.begin_play(Span { low, high })
  transfer
}

fn Transfer.play(edit self, ticks: [Tick]) {
  for (sound, low, high) in ticks { @record(sound, Span { low, high }, 3000) }
}

fn Transfer.summary(self) -> Text {
  parts = @parts.map(part => ", {part.from_mm}-{part.to_mm} {part.sound.name} at {part.began}")
  @stage.name + parts.join("")
}

fn after(ticks: [Tick]) -> Text {
  var transfer = playing_from(0, 0)
  transfer.play(ticks)
  transfer.summary()
}

test "a millimetre is only logged once all of it has surely gone by" {
  expect after([(:muted, 8000, 10_000), (:clean, 10_999, 13_000)]) == "playing"
  expect after([(:muted, 8000, 10_000), (:clean, 11_000, 13_000)]) == "playing, 10-11 clean at 0"
  expect after([(:clean, 19_999, 22_000)]) == "playing, 10-19 clean at 0"
  expect after([(:clean, 20_000, 22_000)]) == "done, 10-20 clean at 0"
}

test "a flaw takes all the tape that it may have touched" {
  flaw = each(Sound.off_pitch, :muted)
  expect after([(:clean, 12_900, 13_100), (flaw, 15_900, 16_100), (:clean, 20_500, 20_700)])
    == "done, 10-12 clean at 0, 12-17 {flaw.name} at 1, 17-20 clean at 2"
}

test "muted wins over off pitch, on either side" {
  expect after([
    (:off_pitch, 12_500, 14_500),
    (:muted, 13_500, 15_500),
    (:off_pitch, 20_000, 20_000),
  ]) == "done, 10-12 off_pitch at 0, 12-16 muted at 1, 16-20 off_pitch at 2"
}

test "a sound too short to be sure of leaves no part, and no mark on its neighbour's time" {
  ticks: List<Tick> = [
    (:clean, 12_100, 12_200),
    (:off_pitch, 12_300, 12_400),
    (:clean, 12_500, 12_600),
    (:off_pitch, 15_100, 15_200),
    (:muted, 16_100, 16_200),
    (:off_pitch, 16_500, 16_600),
    (:clean, 20_000, 20_100),
  ]

  expect after(ticks)
    == "done, 10-12 clean at 0, 12-15 off_pitch at 1, 15-17 muted at 4, 17-20 clean at 6"
}

test "a tick that turns out to have been outside the passage isn't logged or timed" {
  early: List<Tick> = [(:off_pitch, 5000, 10_500), (:muted, 9000, 9500)]
  expect after(early + [(:clean, 12_000, 12_500), (:muted, 13_000, 13_500)])
    == "playing, 10-12 clean at 0, 12-13 muted at 1"
  expect after([(:clean, 15_000, 21_000), (:muted, 23_000, 23_500)]) == "done, 10-20 clean at 0"
}

test "a sliver at the start counts with the part beside it, or else as muted" {
  sound = each(Sound.off_pitch, :muted)
  var transfer = playing_from(0, 11_500)
  transfer.play([(sound, 12_000, 12_500)])
  expect transfer.summary() == "playing, 10-12 {sound.name} at 0"

  transfer = playing_from(0, 20_000)
  transfer.play([(sound, 20_000, 20_500)])
  expect transfer.summary() == "done, 10-20 muted at 0"
}

test "a sliver at the end counts with the part beside it, or else as muted" {
  sound = each(Sound.off_pitch, :muted)
  for (low, expected) in [(17_500, sound), (10_000, Sound.muted)] {
    var transfer = playing_from(0, 0)
    transfer.play([(sound, low, 20_000)])
    transfer.reach_end_of_tape(Span { low, high: 20_000 })
    expect transfer.summary() == "done, 10-20 {expected.name} at 0"
  }
}

test "only a transfer that isn't done can be interrupted" {
  for (low, expected) in [(19_999, Stage.interrupted), (20_000, Stage.done)] {
    var transfer = playing_from(0, 0)
    transfer.play([(:clean, low, 20_100)])
    transfer.interrupt()
    expect transfer.stage == expected
  }
}
