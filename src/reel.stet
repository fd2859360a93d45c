// A reel of tape, as a caller describes it.
must not panic

import json { Json }
import ./refusal { Refusal }
import ./units { Position, Span, Speed, SpeedMmPerSecond, max_length_mm, um_per_mm }

const max_marks = 1000

// A splice is guarded for this far on each side, so it's taken slowly past the guides as well.
pub const splice_margin_mm = 50

pub type Millimetres = Int where 0 <= it <= max_length_mm
pub type Length = Int where 1 <= it <= max_length_mm
pub type Thickness = Int where 10 <= it <= 100
pub type Width = Int where 3000 <= it <= 51_000
pub type HubDiameter = Int where 30 <= it <= 150
pub type Inertia = Int where 100 <= it <= 100_000
pub type Tension = Int where 100 <= it <= 20_000

// The standard speeds, in inches a second.
pub type PlaySpeed = Decimal(3)
  where it == 1.875 or it == 3.75 or it == 7.5 or it == 15 or it == 30,
    "must be 1.875, 3.75, 7.5, 15 or 30"

pub data Fragile { from_mm: Millimetres, to_mm: Millimetres, max_speed_mm_s: SpeedMmPerSecond }
  where from_mm <= to_mm, "from_mm can't be after to_mm"

// Callers know this as a restricted passage. The code calls it a restriction, and keeps `passage`
// for the tape that a transfer copies.
pub data Restricted { from_mm: Millimetres, to_mm: Millimetres }
  where from_mm <= to_mm, "from_mm can't be after to_mm"

// The defaults are for quarter-inch standard play tape on a 10.5 inch metal reel. The deck's
// take-up reel is always of the same kind as the one that's loaded. Marks may overlap, and may come
// in any order.
pub data Reel {
  length_mm: Length,
  thickness_um: Thickness = 50,
  width_um: Width = 6350,
  hub_diameter_mm: HubDiameter = 114,
  empty_inertia_g_cm2: Inertia = 20_000,
  max_tension_mn: Tension = 1500,
  play_ips: PlaySpeed = 7.5,
  fragile: List<Fragile> = [],
  splices_mm: List<Millimetres> = [],
  splice_speed_mm_s: SpeedMmPerSecond = 400,
  restricted: List<Restricted> = [],
}
  where fragile.size <= max_marks and splices_mm.size <= max_marks and restricted.size <= max_marks,
    "has over 1000 marks of one kind",
    fragile.all(stretch => stretch.to_mm <= length_mm), "has a fragile stretch past its end",
    splices_mm.all(splice => splice <= length_mm), "has a splice past its end",
    restricted.all(restriction => restriction.to_mm <= length_mm),
    "has a restricted passage past its end"

pub Reel is Json

// More marks, for a reel that's already loaded.
pub data Marks {
  fragile: List<Fragile> = [],
  splices_mm: List<Millimetres> = [],
  restricted: List<Restricted> = [],
} where fragile.size + splices_mm.size + restricted.size > 0, "needs at least one mark"

pub Marks is Json

pub fn Reel.with_marks(self, marks: Marks) -> Reel fails Refusal {
  // **Every new mark goes after the older ones of its kind,** and nothing else changes.
  claim if succeeds { result.is_marked_copy(self, marks) }
  claim succeeds == @has_room_for(marks)

  if @fragile.size + marks.fragile.size > max_marks
      or @splices_mm.size + marks.splices_mm.size > max_marks
      or @restricted.size + marks.restricted.size > max_marks {
    fail Refusal.too_many_marks
  }

  if marks.fragile.any(stretch => stretch.to_mm > @length_mm)
      or marks.splices_mm.any(splice => splice > @length_mm)
      or marks.restricted.any(restriction => restriction.to_mm > @length_mm) {
    fail Refusal.mark_past_end
  }

  Reel {
    ..self,
    fragile: @fragile + marks.fragile,
    splices_mm: @splices_mm + marks.splices_mm,
    restricted: @restricted + marks.restricted,
  }
}

pub spec fn Reel.has_room_for(self, marks: Marks) -> Bool {
  @fragile.size + marks.fragile.size <= 1000
    and @splices_mm.size + marks.splices_mm.size <= 1000
    and @restricted.size + marks.restricted.size <= 1000
    and (every stretch in marks.fragile { stretch.to_mm <= @length_mm })
    and (every splice in marks.splices_mm { splice <= @length_mm })
    and every restriction in marks.restricted { restriction.to_mm <= @length_mm }
}

pub spec fn Reel.is_marked_copy(self, before: Reel, marks: Marks) -> Bool {
  @unmarked() == before.unmarked()
    and @fragile == before.fragile + marks.fragile
    and @splices_mm == before.splices_mm + marks.splices_mm
    and @restricted == before.restricted + marks.restricted
}

// Whether this is the same reel as `before`, with every mark that it had then.
pub spec fn Reel.keeps_all_of(self, before: Reel) -> Bool {
  @unmarked() == before.unmarked()
    and before.fragile.is_prefix_of(@fragile)
    and before.splices_mm.is_prefix_of(@splices_mm)
    and before.restricted.is_prefix_of(@restricted)
}

spec fn Reel.unmarked(self) -> Reel { Reel { ..self, fragile: [], splices_mm: [], restricted: [] } }

pub fn Reel.length(self) -> Position {
  claim result == @length_mm * 1000

  @length_mm * um_per_mm
}

pub fn Reel.play_speed(self) -> Speed {
  // Nothing is lost to rounding.
  claim result * 125 * 1000 == @play_ips.units * 25_400

  um_per_inch = 25_400
  @play_ips.units * um_per_inch / (1000 * units.ticks_per_second)
}

pub fn Reel.whole_tape(self) -> Span { Span { low: 0, high: @length() } }

pub fn Reel.is_restricted_within(self, low: Position, high: Position) -> Bool {
  @restricted.any(restriction => restriction.touches(low, high))
}

pub fn Restricted.touches(self, low: Int, high: Int) -> Bool {
  @from_mm * um_per_mm <= high and low <= @to_mm * um_per_mm
}
