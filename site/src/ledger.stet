// All that the console knows about the cards. It's told of scans, and of the supervisor's own
// orders, and it never sees the deck.
import ./clock { minute }
import ./product { Part }
import ./scan { CardId, Place, Scan, card_name }
import ./trip { Trip, is_overdue }

pub data Entry {
  last: Scan,
  is_retiring: Bool = false,
  // Its scans since it was released, while it's away from its station.
  trail: List<Scan> = [],
  last_trip: Trip? = none,
}

pub fn Entry.name(self) -> Text { card_name(@last.card, @last.part) }

pub fn Entry.presumed_place(self, now: Int) -> Place {
  claim (result == :lost) == is_overdue(@last, now)
  claim result == :lost or result == @last.place

  if is_overdue(@last, now) { :lost } else { @last.place }
}

// Nobody is waiting for a card that has been retired, however late it is.
pub fn Entry.is_suspect(self, now: Int) -> Bool { not @is_retiring and is_overdue(@last, now) }

// Whether it can be counted on to keep calling for refills.
pub fn Entry.is_circulating(self, now: Int) -> Bool {
  not @is_retiring and not is_overdue(@last, now)
}

pub type Ledger { pub readonly entries: List<Entry> = [], trips: List<Trip> = [] }
  claim every id, entry in @entries { entry.last.card == id }

pub fn Ledger.new() -> Ledger { Ledger {} }

pub fn Ledger.record(edit self, scan: Scan) {
  // A card is scanned as it's issued, so the ids come in order.
  require scan.card <= @entries.size
  claim @entries.size == max(old @entries.size, scan.card + 1)
  claim @entries[scan.card].last == scan
  claim every id, entry in old @entries { id == scan.card or identical(@entries[id], entry) }
  claim @entries[scan.card].is_retiring
    == (scan.card < old @entries.size and (old @entries)[scan.card].is_retiring)

  if scan.card == @entries.size { @entries.push(Entry { last: scan }) }
  edit entry = @entries[scan.card]
  entry.last = scan

  // A new card's first journey starts at the supermarket, so it isn't a round trip.
  if scan.place != :post and entry.trail.is_empty() { return }
  entry.trail.push(scan)
  if scan.place == :rack {
    trip = Trip { scans: replace(edit entry.trail, []) }
    entry.last_trip = trip
    @trips.push(trip)
  }
}

pub fn Ledger.with_scan(self, scan: Scan) -> Ledger {
  var ledger = copy self
  ledger.record(scan)
  ledger
}

pub fn Ledger.note_retiring(edit self, card: CardId) { @entries[card].is_retiring = true }

// The cards that may be lost.
pub fn Ledger.suspects(self, now: Int) -> List<Entry> {
  // They're exactly those that were last seen loose, over 22 minutes ago, and are still wanted.
  // The 22 is written out on purpose, so that a slip in `trip.allowance` fails the proof.
  claim result == @entries.filter(entry => {
    entry.last.place is :post | :pouch | :store
      and now - entry.last.time > 22 * minute
      and not entry.is_retiring
  })

  @entries.filter(entry => entry.is_suspect(now))
}

pub fn Ledger.overdue_count(self, part: Part, now: Int) -> Int {
  claim result == @entries.count(entry => {
    entry.last.part == part and is_overdue(entry.last, now) and not entry.is_retiring
  })

  @suspects(now).count(entry => entry.last.part == part)
}

pub fn Ledger.circulating(self, part: Part, now: Int) -> List<Entry> {
  // A card is counted on right up until it's overdue or marked.
  claim result == @entries.filter(entry => {
    entry.last.part == part and not is_overdue(entry.last, now) and not entry.is_retiring
  })

  @entries.filter(entry => entry.last.part == part and entry.is_circulating(now))
}

// Where the cards are, going by their last scans. One that's overdue counts as lost.
pub fn Ledger.count_in(self, place: Place, now: Int) -> Int {
  claim result == @entries.count(entry => {
    if is_overdue(entry.last, now) { place == :lost } else { place == entry.last.place }
  })

  @entries.count(entry => entry.presumed_place(now) == place)
}

pub fn Ledger.bins_on_floor(self) -> Int { @entries.count(entry => entry.last.place.has_bin()) }

// A part's latest ordinary round trips, oldest first.
pub fn Ledger.recent_trips(self, part: Part, count: Size) -> List<Trip> {
  // The runner had no hand in any of them.
  claim every trip in result {
    every scan in trip.scans { scan.place != :runner }
  }

  var found = List<Trip>()
  for _, trip in reverse @trips {
    if found.size == count { break }
    if trip.scans[0].part == part and trip.is_ordinary() { found.push(trip) }
  }

  found.reversed()
}
