// What the console recommends.
import ./ledger { Ledger }
import ./need { bins_per_round, need_for }
import ./plan { Plan }
import ./product { Part }
import ./scan { CardId, Place }
import ./trip { is_overdue }
import ./tugger { Tugger, bins_per_cart, most_carts }

// A station's rack has room for this many bins.
pub const rack_room = 10

pub type Advice =
  | run_from_dock(part: Part, card: CardId, seconds_saved: Int)
  | replace(card: CardId)
  | write_off(card: CardId)
  | hitch_cart
  // Following either of these changes `count` cards, which may be none. Of those that the part is
  // short, that's as many as its rack has room for. Of those that are spare, it's as many as can go
  // without adding stopped time to the forecast.
  | add(part: Part, count: Int, short: Int)
  | retire(part: Part, count: Int, spare: Int)

// A part's cards beyond its need. This isn't advice until spares.stet has weighed it.
pub data Surplus { part: Part, spare: Int }

// What can be said of the cards and carts without a forecast, with the most urgent first.
pub data Draft { advice: List<Advice>, surpluses: List<Surplus> }

pub fn draft_advice(ledger: Ledger, plan: Plan, tugger: Tugger, now: Int) -> Draft {
  // A card is treated as lost only if its scan is overdue. Runs and retiring wait for the forecast.
  claim every advice in result.advice {
    match advice {
      :replace(card) | :write_off(card) =>
        card < ledger.entries.size and is_overdue(ledger.entries[card].last, now)
      :run_from_dock(_, _, _) | :retire(_, _, _) => false
      else => true
    }
  }

  // There's nothing to say only if no card is suspected, and each part has just what it needs.
  claim if result.advice.is_empty() and result.surpluses.is_empty() {
    ledger.suspects(now).is_empty() and every part: Part {
      ledger.circulating(part, now).size == need_for(part, ledger, plan, now).cards
    }
  }

  counts = Part.all.map(part => count_cards(part, ledger, plan, now))
  var advice =
    ledger.suspects(now).map(entry => settle(entry.last.card, counts[Int(entry.last.part)]))
  if needs_cart(tugger, plan, now) { advice.push(:hitch_cart) }
  Draft { advice: advice + counts.filter_map(shortage), surpluses: counts.filter_map(surplus) }
}

data Count { part: Part, circulating: Int, overdue: Int, needed: Int, room: Int }

fn count_cards(part: Part, ledger: Ledger, plan: Plan, now: Int) -> Count {
  claim result.circulating == ledger.circulating(part, now).size
  claim result.needed == need_for(part, ledger, plan, now).cards
  claim if ledger.suspects(now).is_empty() { result.overdue == 0 }

  Count {
    part,
    circulating: ledger.circulating(part, now).size,
    overdue: ledger.overdue_count(part, now),
    needed: need_for(part, ledger, plan, now).cards,
    room: room_for(part, ledger),
  }
}

fn settle(suspect: CardId, count: Count) -> Advice {
  // It's replaced only if its part is short without it.
  claim (result == :replace(suspect)) == (count.circulating < count.needed)

  if count.circulating < count.needed { :replace(suspect) } else { :write_off(suspect) }
}

// Overdue cards aren't made up for here, since each has advice of its own.
fn shortage(count: Count) -> Advice? {
  // Following it brings a part up to what it needs or fills its rack, and goes beyond neither.
  spec held = count.circulating + count.overdue
  claim (result is none) == (held >= count.needed)
  claim if result is some(advice) {
    advice is :add(part, more, short)
      and (part, short) == (count.part, count.needed - held)
      and held + more <= count.needed
      and more <= count.room
      and (held + more == count.needed or more == count.room)
  }

  short = count.needed - count.circulating - count.overdue
  if short > 0 { :add(count.part, min(short, count.room), short) } else { none }
}

fn surplus(count: Count) -> Surplus? {
  // Retiring them all never leaves a part with fewer cards than it needs.
  claim if result is some(found) { count.circulating - found.spare >= count.needed }
  claim (result is none) == (count.circulating <= count.needed)

  spare = count.circulating - count.needed
  if spare > 0 { Surplus { part: count.part, spare } } else { none }
}

fn needs_cart(tugger: Tugger, plan: Plan, now: Int) -> Bool {
  // It never asks for a cart that can't be hitched.
  claim if result { tugger.carts + 1 <= most_carts }

  was_too_short = tugger.left_behind > 0 and tugger.carts <= tugger.carts_hitched
  will_be_too_short = bins_per_round(plan, now) > F64(tugger.carts * bins_per_cart)
  tugger.carts < most_carts and (was_too_short or will_be_too_short)
}

// How many more cards fit. A retiring card takes up room until its bin is empty.
pub fn room_for(part: Part, ledger: Ledger) -> Int {
  rack_room - ledger.entries.count(entry => {
    entry.last.part == part and (not entry.is_retiring or entry.last.place.has_bin())
  })
}

// The circulating card that can leave soonest, unless it's the part's last one.
pub fn card_to_retire(part: Part, ledger: Ledger, now: Int) -> CardId? {
  claim (result is none) == (ledger.circulating(part, now).size <= 1)
  claim if result is some(card) {
    card < ledger.entries.size
      and ledger.entries[card].last.part == part
      and ledger.entries[card].is_circulating(now)
  }

  // The part has another that isn't marked.
  claim if result is some(card) {
    any id, entry in ledger.entries {
      id != card and entry.last.part == part and not entry.is_retiring
    }
  }

  cards = ledger.circulating(part, now)
  if cards.size <= 1 { return none }
  cards.min_by(entry => (leaving_order(entry.last.place), entry.last.time))?.last.card
}

table leaving_order(place: Place) -> Int {
  :post or :pouch or :store => 0
  :rack                     => 1
  else                      => 2
}
