// How far a transfer has got, and how its passage has sounded. It only ever sees the deck's
// estimate, and never the true position.
//
// A millimetre is logged once the deck is sure that all of it has gone by. It gets the worst sound
// of any tick that may have touched it, and is never changed after that.
must only panic explicitly

import ./callers { CallerId }
import ./passage { Passage }
import ./reel { Millimetres }
import ./units { Span, Speed, um_per_mm }

// A transfer is `cueing` while it winds to its run-up, and `done` from the start of its run-out.
pub type Stage = cueing | playing | done | interrupted

pub type Sound = clean | off_pitch | muted

// `began` is when the change of sound was, in ticks from the start of the passage.
pub data Part { from_mm: Millimetres, to_mm: Millimetres, sound: Sound, began: Size }

// A spell of bad sound, which may have touched any tape short of `to_mm` that isn't logged yet.
data Flaw { began: Size, to_mm: Millimetres }

pub type Transfer {
  pub readonly passage: Passage,
  pub readonly owner: CallerId,  // who ordered it
  pub readonly stage: Stage = :cueing,
  pub readonly parts: List<Part> = [],
  ticks: Size = 0,  // since the start of the passage
  muted: Flaw? = none,
  off_pitch: Flaw? = none,
  clean_began: Size = 0,
}
  // **The parts run in order from the start of the passage,** with no gap or overlap. None is
  // empty, and no two neighbours sound the same.
  claim if @parts.first() is some(first) { first.from_mm == @passage.from_mm and first.began == 0 }
  claim every part in @parts {
    @passage.from_mm <= part.from_mm < part.to_mm <= @logged_to_mm() <= @passage.to_mm
  }

  claim every i in 1..@parts.size {
    @parts[i].from_mm == @parts[i - 1].to_mm and @parts[i].sound != @parts[i - 1].sound
  }

  // **It's done just when the whole passage is accounted for.**
  claim (@stage is :done) == (@logged_to_mm() == @passage.to_mm)
  claim if @stage is :cueing { @parts.is_empty() }

pub fn Transfer.new(passage: Passage, owner: CallerId) -> Transfer { Transfer { passage, owner } }

pub fn Transfer.logged_to_mm(self) -> Millimetres { @parts.last()?.to_mm else @passage.from_mm }

pub spec fn Transfer.is_logged_clean(self, point: Int) -> Bool {
  any part in @parts {
    part.sound is :clean and part.from_mm * 1000 <= point < part.to_mm * 1000
  }
}

// Tape from here on will be logged as clean, unless another flaw touches it.
pub spec fn Transfer.flawless_from(self) -> Int {
  max(@logged_to_mm(), max(@muted?.to_mm else 0, @off_pitch?.to_mm else 0)) * 1000
}

pub fn Transfer.is_running(self) -> Bool { @stage is :cueing | :playing }

pub fn Transfer.interrupt(edit self) {
  if @is_running() { @stage = :interrupted }
}

// The tape has stopped at its run-up. At the start of the tape, that may be a sliver into the
// passage, which then counts with the slow start beside it.
pub fn Transfer.begin_play(edit self, heads: Span) {
  proved require @stage is :cueing

  @stage = :playing
  if heads.high > @passage.start() {
    @note(if heads.high < @passage.end() { :off_pitch } else { :muted }, heads)
  }
}

// Whether a tick that ended in `heads` belongs in the copy.
pub fn Transfer.wants(self, heads: Span, speed: Speed) -> Bool {
  @stage is :playing and @passage.may_be_in_tick(heads, speed)
}

// Follows a tick that ended in `heads`. It's only recorded if tape was played for this transfer.
pub fn Transfer.follow_tick(edit self, sound: Sound, heads: Span, speed: Speed) {
  if @stage is :playing and speed > 0 { @record(sound, heads, speed) }
}

fn Transfer.record(edit self, sound: Sound, heads: Span, speed: Speed) {
  proved require @stage is :playing

  // Tape is only newly logged as clean if it has gone by, and no flaw may have touched it.
  claim every point: Int {
    if @is_logged_clean(point) and not (old self).is_logged_clean(point) {
      (old self).flawless_from() <= point < @passage.end()
        and point < heads.low - if sound is :clean { 0 } else { speed }
    }
  }

  // This is still the run-up, even if a wider estimate had put an earlier tick in the passage.
  if heads.high <= @passage.start() {
    self = Transfer { passage: @passage, owner: @owner, stage: :playing }
    return
  }

  is_flawed = sound is not :clean and @wants(heads, speed)
  if is_flawed { @note(sound, heads) }
  @ticks += 1
  if is_flawed { @clean_began = @ticks }
  @log_to(min(heads.low / um_per_mm, @passage.to_mm))
}

// The tape has stopped as near its end as the deck dares to go. The sliver that's left counts with
// the slow stop beside it.
pub fn Transfer.reach_end_of_tape(edit self, heads: Span) {
  proved require @stage is :playing

  @note(if heads.low > @passage.start() { :off_pitch } else { :muted }, Span.at(@passage.end()))
  @log_to(@passage.to_mm)
}

fn Transfer.note(edit self, sound: Sound, heads: Span) {
  to_mm = heads.high.ceil_div(um_per_mm)
  match sound {
    :clean => {}
    :off_pitch => @off_pitch = Flaw { began: @off_pitch?.began else @ticks, to_mm }
    :muted => {
      @muted = Flaw { began: @muted?.began else @ticks, to_mm }
      @off_pitch = none  // The mute covers all that it could have touched.
    }
  }
}

fn Transfer.log_to(edit self, to_mm: Millimetres) {
  proved require to_mm <= @passage.to_mm and @stage is :playing

  if @muted is some(flaw) {
    @extend(:muted, flaw.began, min(flaw.to_mm, to_mm))
    if flaw.to_mm < to_mm { @muted = none }
  }

  if @off_pitch is some(flaw) {
    @extend(:off_pitch, flaw.began, min(flaw.to_mm, to_mm))
    if flaw.to_mm < to_mm { @off_pitch = none }
  }

  @extend(:clean, @clean_began, to_mm)
}

fn Transfer.extend(edit self, sound: Sound, began: Size, to_mm: Millimetres) {
  proved require to_mm <= @passage.to_mm and @stage is :playing | :done

  from_mm = @logged_to_mm()
  if to_mm <= from_mm { return }

  if edit @parts.last() is some(part) and part.sound == sound {
    part.to_mm = to_mm
  } else {
    @parts.push(Part { from_mm, to_mm, sound, began: if @parts.is_empty() { 0 } else { began } })
  }

  if to_mm == @passage.to_mm { @stage = :done }
}
