// A card's round trip, from leaving its station's rack to being back there on a full bin.
import ./clock { minute }
import ./scan { Place, Scan }
import ./tugger { round }

// The tugger passes every stop once a round, so a loose card is always due another scan by then.
// It's given two minutes' grace.
pub const allowance = round + 2 * minute

// A card on a bin has no deadline, since it waits for room on the train or for its parts to be
// used.
pub fn is_overdue(last: Scan, now: Int) -> Bool {
  // The 22 is written out on purpose, so that a slip in `allowance` fails the proof.
  claim result == (last.place is :post | :pouch | :store and now - last.time > 22 * minute)

  last.place.is_loose() and now - last.time > allowance
}

pub data Leg { place: Place, seconds: Int }

pub data Trip { scans: List<Scan> } where scans.size >= 2

pub fn Trip.seconds(self) -> Int { @scans[@scans.size - 1].time - @scans[0].time }

pub fn Trip.legs(self) -> List<Leg> {
  List.filled_by(@scans.size - 1, i => Leg {
    place: @scans[i].place,
    seconds: @scans[i + 1].time - @scans[i].time,
  })
}

// A trip is no guide to the next if the card went unseen for too long, or the runner finished it.
pub fn Trip.is_ordinary(self) -> Bool {
  had_mishap = any i in 1..@scans.size { is_overdue(@scans[i - 1], @scans[i].time) }
  not had_mishap and @scans.all(scan => scan.place != :runner)
}
