const standard = Reel { length_mm: 762_000 }

test "the tape drags the supply reel one way, and the take-up reel the other" {
  // At the start, the full reel is felt as 0.335 kg and the empty one as 0.616 kg. 64 is 1 m/s².
  expect at(standard, 0, 0) == 500
  expect at(standard, 0, 64) == 500 + 335
  expect at(standard, 0, -64) == 500 + 615
}

test "the deck is gentler near an end, and gentler still if it doesn't know where it is" {
  expect safe_acceleration(standard, Span.at(standard.length() / 2)) == max_acceleration
  expect safe_acceleration(standard, Span.at(0)) == 103
  expect safe_acceleration(standard, Span.at(standard.length())) == 103
  expect safe_acceleration(standard, standard.whole_tape()) == 77
}
