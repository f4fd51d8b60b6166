import ./trip { Leg }

// Scans a card of motors at each place, at the given minute.
fn Ledger.see(edit self, card: CardId, sightings: [(Place, Int)]) {
  for (place, minutes) in sightings {
    @record(Scan { card, part: :motors, place, time: minutes * minute })
  }
}

test "a round trip runs from the post to the rack, and is split by where the card waited" {
  var ledger = Ledger()
  ledger.see(0, [(:store, 0), (:dock, 1), (:train, 2), (:rack, 3)])
  expect ledger.entries[0].last_trip is none

  ledger.see(0, [(:post, 12), (:pouch, 25), (:store, 36), (:dock, 37), (:train, 60), (:rack, 65)])
  trip = ledger.entries[0].last_trip else panic("no trip")
  expect trip.seconds() == 53 * minute
  expect trip.legs().map(leg => (leg.place, leg.seconds / minute))
    == [(:post, 13), (:pouch, 11), (:store, 1), (:dock, 23), (:train, 5)]
  expect ledger.recent_trips(:motors, 5) == [trip]
  expect ledger.recent_trips(:wheels, 5).is_empty()

  ledger.see(0, [(:post, 70), (:pouch, 71), (:store, 80), (:dock, 81), (:train, 84), (:rack, 95)])
  expect ledger.entries[0].last_trip?.seconds() == 25 * minute
}

test "a loose card is suspected once its scan is overdue, and cleared by its next" {
  var ledger = Ledger()
  ledger.see(0, [(each(Place.post, :pouch, :store), 10)])
  expect ledger.suspects(32 * minute).is_empty()
  expect ledger.circulating(:motors, 32 * minute).size == 1
  expect ledger.suspects(32 * minute + 1).map(entry => entry.name()) == ["M1"]
  expect ledger.circulating(:motors, 32 * minute + 1).is_empty()

  ledger.see(0, [(:store, 90)])
  expect ledger.suspects(90 * minute).is_empty()
}

test "a card on a bin is never suspected, however long it stands" {
  var ledger = Ledger()
  ledger.see(0, [(each(Place.dock, :train, :runner, :rack), 0)])
  expect ledger.suspects(5000 * minute).is_empty()
}

test "a card that has been retired is neither suspected nor counted on" {
  var ledger = Ledger()
  ledger.see(0, [(:post, 0)])
  ledger.note_retiring(0)
  expect ledger.circulating(:motors, minute).is_empty()
  expect ledger.suspects(60 * minute).is_empty()
}

test "recent trips are the latest ones, without those on which the card went missing" {
  var ledger = Ledger()
  ledger.see(0, [(:post, 0), (:dock, 20), (:rack, 30)])
  ledger.see(0, [(:post, 40), (:dock, 60), (:rack, 71)])
  ledger.see(0, [(:post, 80), (:dock, 100), (:rack, 112)])
  ledger.see(0, [(:post, 120), (:store, 143), (:dock, 144), (:rack, 160)])
  expect ledger.recent_trips(:motors, 2).map(trip => trip.seconds() / minute) == [31, 32]
}

test "a trip is no guide if its card went unseen on any loose leg, but a wait on the dock counts" {
  (slow, is_kept) =
    each((Place.post, false), (Place.pouch, false), (Place.store, false), (Place.dock, true))
  var ledger = Ledger(), minutes = 0
  for place in [Place.post, :pouch, :store, :dock, :train, :rack] {
    ledger.see(0, [(place, minutes)])
    minutes += if place == slow { 23 } else { 1 }
  }

  expect ledger.recent_trips(:motors, 4).size == Int(is_kept)
}

test "a trip that the runner finished is its card's last, but isn't among the recent ones" {
  var ledger = Ledger()
  ledger.see(0, [(:post, 0), (:dock, 20), (:train, 24), (:rack, 30)])
  ledger.see(0, [(:post, 40), (:dock, 60), (:runner, 85), (:rack, 89)])
  expect ledger.entries[0].last_trip?.legs().last() == Leg { place: :runner, seconds: 4 * minute }
  expect ledger.recent_trips(:motors, 4).map(trip => trip.seconds() / minute) == [30]
}
