// Predicts which stations will starve, by running a copy of the factory as the console believes it
// to be. The copy's cards come from the ledger, so a loss that isn't overdue yet can't show in it.
import ./card { Card }
import ./changes { same_bins }
import ./clock { minute, tick }
import ./deck { Deck }
import ./floor { Floor }
import ./ledger { Ledger }
import ./line { Line }
import ./plan { Plan }
import ./product { Part }
import ./runner { Runner }
import ./scan { Scan }
import ./trip { is_overdue }
import ./tugger { Tugger }

pub const horizon = 90 * minute

// What the console can read from the floor, besides its scans.
pub data Readings {
  now: Int,
  plan: Plan,
  line: Line,
  tugger: Tugger,
  runner: Runner,
  // The parts at each station.
  on_hand: List<Int>,
}

pub fn readings_from(floor: Floor) -> Readings {
  on_hand = Part.all.map(part => floor.deck.units_at_station(part))
  Readings {
    now: floor.now,
    plan: floor.plan,
    line: floor.line,
    tugger: floor.tugger,
    runner: floor.runner,
    on_hand,
  }
}

pub proof fn readings_ignore_loose_cards(a: Floor, b: Floor) {
  require identical(a, Floor { ..b, deck: a.deck }) and same_bins(a.deck, b.deck)

  claim identical(readings_from(a), readings_from(b))

  prove every part: Part {
    a.deck.units_at_station(part) == b.deck.units_at_station(part)
  }
}

pub data Outlook {
  part: Part,
  // The parts at its station now, and after each minute to come.
  on_hand: List<Int> = [],
  starves_at: Int? = none,
}

// There's an outlook for each station. The line's stops are counted as the score will count them.
pub data Forecast { outlooks: List<Outlook>, stopped_seconds: Int }

// This supposes that nobody intervenes and nothing else goes wrong. A run that has begun goes on.
pub fn predict(ledger: Ledger, readings: Readings) -> Forecast {
  var twin = imagine_floor(ledger, readings)
  var outlooks = Part.all.map(part => Outlook { part })
  var stopped_seconds = 0
  loop {
    elapsed = twin.now - readings.now
    for edit outlook in outlooks {
      if elapsed % minute == 0 {
        outlook.on_hand.push(twin.deck.units_at_station(outlook.part))
      }

      if outlook.starves_at is none and twin.line.is_short_of(outlook.part) {
        outlook.starves_at = twin.now
      }
    }

    if elapsed >= horizon { return Forecast { outlooks, stopped_seconds } }
    twin.step()
    if twin.line.is_stopped() { stopped_seconds += tick }
  }
}

// The station that will starve first, and when.
pub fn first_to_starve(outlooks: [Outlook]) -> (Part, Int)? {
  outlooks.filter_map(outlook => (outlook.part, try outlook.starves_at)).min_by(((_, time)) => time)
}

fn imagine_floor(ledger: Ledger, readings: Readings) -> Floor {
  var cards = List<Card>()
  for entry in ledger.entries {
    if entry.last.place == :retired or is_overdue(entry.last, readings.now) { continue }
    var card = card_as_scanned(entry.last)
    if entry.is_retiring { card.retire() }
    cards.push(card)
  }

  // Scans don't say how much is left in an open bin, so each rack is run down to its reading.
  var deck = Deck(cards)
  for part in Part.all {
    used = deck.units_at_station(part) - readings.on_hand[Int(part)]
    for _ in 0..used { _ = deck.use_part(part, readings.now) }
  }

  // There's no telling how long a hold-up will last, so this hopes that it's about to end.
  var tugger = readings.tugger
  tugger.release()
  Floor {
    now: readings.now,
    plan: readings.plan,
    deck,
    line: readings.line,
    tugger,
    runner: readings.runner,
  }
}

// A card can't be put straight in a place, so this walks a new one round the loop to get there.
fn card_as_scanned(scan: Scan) -> Card {
  var card = Card(scan.part, scan.time)
  while card.place != scan.place {
    if card.place == :dock and scan.place == :runner {
      card.give_to_runner(scan.time)
    } else if card.can_move() {
      card.move_on(scan.time)
    } else {
      card.use_part(scan.time)
    }
  }

  card
}
