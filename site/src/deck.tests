fn Deck.deliver(edit self, id: CardId, now: Int) {
  while @cards[id].can_move() { @move_on(id, now) }
}

test "a station uses its oldest bin first" {
  var deck = Deck()
  (newer, older) = (deck.issue(:crates, 0), deck.issue(:crates, 0))
  deck.deliver(older, 10)
  deck.deliver(newer, 20)
  for _ in 0..5 { expect deck.use_part(:crates, 30) }
  expect deck.cards.map(card => card.units) == [3, 0]
  expect deck.queue(:post) == [older]
  expect deck.units_at_station(:crates) == 3 and deck.bins_on_floor() == 1
}

test "every move is scanned, but a loss isn't" {
  var deck = Deck()
  id = deck.issue(:crates, 0)
  deck.deliver(id, 10)
  for _ in 0..4 { expect deck.use_part(:crates, 20) }
  expect deck.take_scans().map(scan => (scan.place, scan.time))
    == [(:store, 0), (:dock, 10), (:train, 10), (:rack, 10), (:post, 20)]

  expect deck.lose(:crates, 30)
  expect deck.take_scans().is_empty()
  deck.sweep(40)
  expect deck.take_scans() == [Scan { card: id, part: :crates, place: :store, time: 40 }]
}

test "a card that's on a bin, or is another part's, can't be dropped" {
  var deck = Deck()
  deck.deliver(deck.issue(:crates, 0), 0)
  _ = deck.issue(:motors, 0)
  expect not deck.lose(:crates, 0)
}

test "a sweep finds the lost cards, and leaves alone one that has left" {
  var deck = Deck()
  (gone, lost) = (deck.issue(:crates, 0), deck.issue(:motors, 0))
  deck.retire(gone)
  deck.move_on(gone, 10)
  expect deck.lose(:motors, 20)
  _ = deck.take_scans()

  deck.sweep(30)
  expect deck.cards.map(card => (card.place, card.since)) == [(:retired, 10), (:store, 30)]
  expect deck.take_scans().map(scan => scan.card) == [lost]
}
