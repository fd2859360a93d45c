// That many marks of one kind, all at one place.
fn marks_at(kind: Int, place: Millimetres, count: Int) -> Marks {
  fragile = Fragile { from_mm: 0, to_mm: place, max_speed_mm_s: 1 }
  match kind {
    0 => Marks { fragile: List.filled(count, fragile) }
    1 => Marks { splices_mm: List.filled(count, place) }
    else => Marks { restricted: List.filled(count, Restricted { from_mm: 0, to_mm: place }) }
  }
}

test "new marks follow the older ones, in the order given, repeats included" {
  reel = Reel { length_mm: 9, play_ips: 15, splices_mm: [5] }
  expect reel.with_marks(Marks { splices_mm: [5, 7, 1, 7] })
    == Reel { length_mm: 9, play_ips: 15, splices_mm: [5, 5, 7, 1, 7] }
}

test "a new mark may touch the end of the tape, but not pass it" {
  kind = each(0..3)
  reel = Reel { length_mm: 9 }
  expect reel.with_marks(marks_at(kind, 9, 1)) != reel
  expect reel.with_marks(marks_at(kind, 10, 1)) fails Refusal.mark_past_end
}

test "old and new marks of one kind may come to 1000, and no more" {
  kind = each(0..3)
  reel = Reel { length_mm: 9 }.with_marks(marks_at(kind, 1, 600))
  expect reel.with_marks(marks_at(kind, 2, 400)) != reel
  expect reel.with_marks(marks_at(kind, 2, 401)) fails Refusal.too_many_marks
  expect reel.with_marks(marks_at((kind + 1) % 3, 2, 1000)) != reel
}
