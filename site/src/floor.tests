import ./clock { at, hour, minute, time_text }
import ./scan { Place }

fn floor_with(counts: [Int], carts: Carts = 5) -> Floor {
  cards = Part.all.flat_map(part => List.filled(counts[Int(part)], part))
  var floor = Floor(at(6, 0), Plan.steady(:fleet), cards, carts)
  _ = floor.deck.take_scans()
  floor
}

fn Floor.run_for(edit self, seconds: Int) {
  for _ in 0..seconds / tick { @step() }
}

test "an emptied bin's card is collected, filled and delivered by the timetable" {
  var floor = floor_with([6, 6, 6, 6, 1])
  floor.run_for(31 * minute)
  trail = floor.deck.take_scans().filter(scan => scan.part == :crates)

  // Crates are fitted last, and the fourth cargo bike starts there in the seventh beat.
  expect trail.map(scan => (scan.place, time_text(scan.time))) == [
    (:post, "06:06"),
    (:pouch, "06:11"),
    (:store, "06:16"),
    (:dock, "06:16"),
    (:train, "06:20"),
    (:rack, "06:31"),
  ]
}

test "a station with no parts stops the whole line, until its refill comes" {
  var floor = floor_with([6, 6, 6, 6, 1])
  floor.run_for(10 * minute)
  expect floor.line.starved() == [:crates]
  (built, wheels) = (floor.line.built, floor.deck.units_at_station(:wheels))
  floor.run_for(12 * minute)
  expect floor.line.built == built and floor.deck.units_at_station(:wheels) == wheels
  floor.run_for(9 * minute)
  expect not floor.line.is_stopped()
}

test "with enough cards, the line builds a bike a minute and uses what the plan says" {
  var floor = floor_with([7, 7, 8, 4, 8])
  floor.run_for(2 * hour)
  expect floor.line.built == 120
  used = Part.all.map(part => floor.deck.cards.filter(c => c.part == part).sum(c => c.units_used))
  expect used == [300, 96, 156, 24, 60]
}

test "a full train leaves the newest bins on the dock" {
  var floor = floor_with([7, 7, 8, 4, 8], carts: 2)
  floor.run_for(40 * minute)
  (aboard, left) = (floor.deck.queue(:train), floor.deck.queue(:dock))
  expect aboard.size == 4 and not left.is_empty() and floor.tugger.left_behind == left.size
  filled = floor.deck.take_scans().filter(scan => scan.place == :dock).map(scan => scan.card)
  expect filled[filled.size - left.size..] == left
}

test "a tugger that's held serves nobody, and then goes on from where it stood" {
  var floor = floor_with([6, 6, 6, 6, 1])
  floor.run_for(10 * minute)
  floor.tugger.hold()
  floor.run_for(15 * minute)
  crates = floor.deck.cards.size - 1
  expect floor.deck.cards[crates].place == Place.post
  floor.tugger.release()
  floor.run_for(minute)
  expect floor.deck.cards[crates].place == Place.pouch
}

test "a bin with too few parts for one bike is still emptied, so one card can't jam the line" {
  var floor = floor_with([1, 7, 8, 4, 8])
  floor.run_for(4 * hour)

  // After its first bin, it's filled at 06:36 and then on every second round.
  expect floor.deck.cards[0].bins_filled == 1 + 6
}

// It's 06:17, the line is stopped for crates, and their only bin has just been filled.
fn floor_with_urgent_bin() -> (Floor, CardId) {
  var floor = floor_with([6, 6, 6, 6, 1])
  floor.run_for(17 * minute)
  crates = floor.deck.cards.size - 1
  expect floor.line.starved() == [:crates] and floor.deck.cards[crates].place == :dock
  _ = floor.deck.take_scans()
  (floor, crates)
}

test "the runner's bin feeds the line after exactly four minutes, even if the aisle is blocked" {
  var (floor, crates) = floor_with_urgent_bin()
  if each(true, false) { floor.tugger.hold() }
  floor.send_runner_from_dock(crates)
  floor.run_for(4 * minute - tick)
  expect floor.line.is_stopped() and floor.deck.cards[crates].units == 4
  floor.step()
  expect not floor.line.is_stopped() and floor.deck.cards[crates].units == 3
  trail = floor.deck.take_scans().filter(scan => scan.card == crates)
  expect trail.map(scan => (scan.place, scan.time)) == [(:runner, at(6, 17)), (:rack, at(6, 21))]
}

test "the runner is back after exactly eight minutes, and has collected no card" {
  // The tugger is held, so that the station's first card waits in its post.
  var floor = floor_with([6, 6, 6, 6, 1])
  floor.tugger.hold()
  crates = floor.deck.issue(:crates, floor.now)
  floor.run_for(17 * minute)
  waiting = floor.deck.queue_of(:crates, :post)
  floor.send_runner_from_dock(crates)
  floor.run_for(8 * minute - tick)
  expect floor.runner.out_until(floor.now) == at(6, 25)
  floor.step()
  expect floor.runner.out_until(floor.now) is none and floor.runner.runs_left() == 5
  expect not waiting.is_empty() and waiting.all(id => floor.deck.cards[id].place == :post)
}

test "the runner's bin is stock on the floor, and its card can't be dropped" {
  var (floor, crates) = floor_with_urgent_bin()
  stock = floor.deck.bins_on_floor()
  floor.send_runner_from_dock(crates)
  expect floor.deck.bins_on_floor() == stock and not floor.deck.lose(:crates, floor.now)
}

test "the runner fills a bin for the card that has waited longest, and delivers it in four minutes" {
  var floor = floor_with([6, 6, 6, 6, 1])
  if each(true, false) { floor.tugger.hold() }
  [later, oldest, tied] = [0, 10, 10].map(ago => floor.deck.issue(:motors, floor.now - ago)) else {
    panic("expected three cards")
  }

  stock = floor.deck.bins_on_floor()
  _ = floor.deck.take_scans()
  floor.send_runner_from_shelves(:motors)
  expect floor.deck.queue(:runner) == [oldest] and floor.deck.queue(:store) == [tied, later]
  expect floor.deck.bins_on_floor() == stock + 1 and floor.runner.runs_left() == 5

  floor.run_for(4 * minute)
  trail = floor.deck.take_scans().filter(scan => scan.card == oldest)
  expect trail.map(scan => (scan.place, scan.time)) == [(:runner, at(6, 0)), (:rack, at(6, 4))]
  expect floor.deck.cards[oldest].units == 8 and floor.deck.cards[oldest].bins_filled == 1
}

test "the runner fills no bin for a card that's retiring or lost, or is another part's" {
  var floor = floor_with([6, 6, 6, 6, 1])
  _ = floor.deck.issue(:wheels, floor.now)
  card = floor.deck.issue(:motors, floor.now)
  if each(true, false) { floor.deck.retire(card) } else { _ = floor.deck.lose(:motors, floor.now) }
  before = copy floor
  floor.send_runner_from_shelves(:motors)
  expect floor == before

  next = floor.deck.issue(:motors, floor.now)
  floor.send_runner_from_shelves(:motors)
  expect floor.deck.queue(:runner) == [next]
}
