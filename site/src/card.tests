fn at_station(part: Part) -> Card {
  var card = Card(part, 0)
  while card.can_move() { card.move_on(0) }
  card
}

test "a card goes round the loop, and is good for one bin each time" {
  var card = at_station(:crates)
  expect card.place == :rack and card.units == 4
  for _ in 0..3 { card.use_part(10) }
  expect card.place == :rack and card.since == 0
  card.use_part(20)
  expect card.since == 20

  var trail = List<(Place, Int)>()
  while card.can_move() {
    trail.push((card.place, card.units))
    card.move_on(30)
  }

  expect trail == [(:post, 0), (:pouch, 0), (:store, 0), (:dock, 4), (:train, 4)]
  expect card.bins_filled == 2
}

test "a retired card stays with its bin until that's empty" {
  var card = Card(:crates, 0)
  card.move_on(0)
  card.retire()
  while card.can_move() { card.move_on(0) }
  for _ in 0..3 { card.use_part(0) }
  expect card.place == :rack
  card.use_part(0)
  expect card.place == :retired
}

test "a loose card that's retired gets no refill" {
  var card = Card(:motors, 0)
  card.retire()
  card.move_on(0)
  expect card.place == :retired and card.bins_filled == 0
}

test "a lost card that turns up rejoins the loop, unless it has been retired" {
  var card = Card(:motors, 0)
  card.lose(0)
  card.hand_in(0)
  expect card.place == :store
  card.lose(0)
  card.retire()
  expect card.place == :lost
  card.hand_in(0)
  expect card.place == :retired
}
