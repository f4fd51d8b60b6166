// The places that a card can be in, and the scans that report it arriving at one.
import ./product { Part }

// The first six are the loop, in order. The runner is a short cut to the rack, from the supermarket
// or the dock.
pub table Place | label: Str {
  post          | "In the post"
  pouch         | "With the driver"
  store         | "At the supermarket"
  dock          | "On the dock"
  train         | "On the train"
  rack          | "At the station"
  runner        | "With the runner"
  lost          | "Missing"
  retired       | "Retired"
}

// A loose card is between bins: its last one is empty, and its next hasn't been filled.
pub fn Place.is_loose(self) -> Bool { self is :post | :pouch | :store }

pub fn Place.has_bin(self) -> Bool { self is :dock | :train | :runner | :rack }

// Cards are numbered in the order that they're issued, and a number is never used again.
pub type CardId = Size

pub fn card_name(card: CardId, part: Part) -> Text { "{part.initial}{card + 1}" }

// Nobody scans a card as they drop it, so no scan can say that one is lost.
pub data Scan { card: CardId, part: Part, place: Place, time: Int } where place != :lost

// The last of these scans that's of the given card.
pub spec fn latest_scan(scans: [Scan], card: Int) -> Scan? {
  claim if result is some(scan) { scan.card == card and scans.has(scan) }

  last = try scans.last()
  if last.card == card { last } else { latest_scan(scans[..scans.size - 1], card) }
}
