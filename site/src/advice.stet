// What the console recommends.
import ./ledger { Entry, Ledger }
import ./need { bins_per_round, need_for }
import ./plan { Plan }
import ./product { Part }
import ./scan { CardId }
import ./tugger { Tugger, bins_per_cart, most_carts }

// A station's rack has room for this many bins.
pub const rack_room = 10

pub type Advice =
  | replace(card: CardId)
  | hitch_cart
  | add(part: Part, count: Int)
  | retire(part: Part, count: Int)

// The most urgent comes first.
pub fn advise(ledger: Ledger, plan: Plan, tugger: Tugger, now: Int) -> List<Advice> {
  // A card is called lost only if its scan is overdue.
  claim every card: CardId {
    if result.has(:replace(card)) {
      card < ledger.entries.size and ledger.entries[card].is_suspect(now)
    }
  }

  var advice = ledger.suspects(now).map(entry => Advice.replace(entry.last.card))
  if needs_cart(tugger, plan, now) { advice.push(:hitch_cart) }

  changes = Part.all.filter_map(part => {
    resize(
      part,
      ledger.in_service(part).size,
      need_for(part, ledger, plan, now).cards,
      room_for(part, ledger),
    )
  })

  advice
    + changes.filter(change => change is :add(..))
    + changes.filter(change => change is :retire(..))
}

fn needs_cart(tugger: Tugger, plan: Plan, now: Int) -> Bool {
  was_too_short = tugger.left_behind > 0 and tugger.carts <= tugger.carts_hitched
  will_be_too_short = bins_per_round(plan, now) > F64(tugger.carts * bins_per_cart)
  tugger.carts < most_carts and (was_too_short or will_be_too_short)
}

fn resize(part: Part, in_service: Int, needed: Int, room: Int) -> Advice? {
  // Following it brings the cards to what's needed, or as near as the rack allows.
  claim match result {
    some(:add(_, count)) => count > 0 and in_service + count == min(needed, in_service + room)
    some(:retire(_, count)) => count > 0 and in_service - count == needed
    some(_) => false
    none => in_service == needed or (in_service < needed and room <= 0)
  }

  if in_service > needed { return :retire(part, in_service - needed) }
  count = min(needed - in_service, room)
  if count > 0 { :add(part, count) } else { none }
}

// How many more cards fit. A retiring card takes up room until its bin is empty.
pub fn room_for(part: Part, ledger: Ledger) -> Int {
  rack_room - ledger.entries.count(entry => {
    entry.last.part == part and (not entry.is_retiring or entry.last.place.has_bin())
  })
}

// The card that can leave soonest, unless it's the part's last one.
pub fn card_to_retire(part: Part, ledger: Ledger, now: Int) -> CardId? {
  cards = ledger.in_service(part)
  if cards.size <= 1 { return none }
  cards.min_by(entry => (leaving_order(entry, now), entry.last.time))?.last.card
}

fn leaving_order(entry: Entry, now: Int) -> Int {
  if entry.is_suspect(now) { return 0 }
  match entry.last.place {
    :post | :pouch | :store => 1
    :rack => 2
    else => 3
  }
}
