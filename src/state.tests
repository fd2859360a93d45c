fn order(order: Order) {
  shared_state.change(Shared, (state, tx) => state.give(edit tx, order))
}

test "a stop that cancels an order before it begins answers the open waits" with Shared = new() {
  shared_state.change(Shared, (state, _) => state.load(Reel { length_mm: 9000 }))
  order(:play)
  earlier = Wait.begin()
  expect earlier.answer() is none

  order(:stop)
  order(:play)
  later = Wait.begin()
  expect earlier.answer()?.order == "stop" and later.answer() is none
}

test "a wait is forgotten when it's dropped, whether or not it was answered" with Shared = new() {
  shared_state.change(Shared, (state, _) => state.load(Reel { length_mm: 9000 }))
  order(each(Order.play, :stop))
  _ = Wait.begin()
  expect shared_state.read(Shared, state => state.waits.answers.is_empty())
}
