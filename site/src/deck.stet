// Every card that has been issued. Only this file moves them, and it scans each one as it does.
import ./card { Card }
import ./changes { carries_no_more, keeps_cards, same_cards, same_losses, same_run, scans_moves }
import ./product { Part }
import ./scan { CardId, Place, Scan, latest_scan }

// A card's id is its position, and its place is one of its fields, so it can't be in two places
// or in none. Cards that are lost or retired stay in the list.
pub type Deck {
  pub readonly cards: List<Card>,
  // The scans that the console hasn't heard yet.
  pub readonly scans: List<Scan> = [],
}
  // They're of real cards, and say where those are.
  claim every scan in @scans { scan.card < @cards.size }
  claim every id, card in @cards {
    if latest_scan(@scans, id) is some(scan) { card.fits(scan) }
  }
  claim every method except [take_scans] { scans_moves(self, old self) }
  claim every method { keeps_cards(self, old self) }
  claim every method except [issue, retire] { same_cards(self, old self) }
  claim every method except [issue] {
    every part: Part { @room_taken(part) <= (old self).room_taken(part) }
  }
  claim every method except [move_on, move_all] { carries_no_more(self, old self) }
  claim every method except [lose, sweep] { same_losses(self, old self) }
  claim every method except [give_to_runner, pick_for_runner, take_from_runner] {
    same_run(self, old self)
  }

pub fn Deck.new(take cards: List<Card> = []) -> Deck { Deck { cards } }

// The same cards, with one of them marked for retirement.
pub spec fn with_mark(cards: [Card], id: CardId) -> [Card] {
  require id < cards.size

  cards.with_item_at(id, cards[id].marked())
}

// Whether a part has a card that isn't marked for retirement.
pub spec fn Deck.has_wanted_card(self, part: Part) -> Bool {
  any card in @cards { card.part == part and not card.is_retiring }
}

// Whether its scans alone tell of every card, since none has been marked and each has a scan.
pub spec fn Deck.is_told_by_scans(self) -> Bool {
  every id, card in @cards { not card.is_retiring and latest_scan(@scans, id) is not none }
}

// Whether no card has moved later than this.
pub spec fn Deck.is_as_of(self, time: Int) -> Bool {
  every card in @cards { card.since <= time }
}

// The cards in a place, starting with the one that has been there longest.
pub fn Deck.queue(self, place: Place) -> List<CardId> {
  claim every id in result { id < @cards.size and @cards[id].place == place }
  claim every id, card in @cards { result.has(id) == (card.place == place) }
  claim result.all_distinct(id => id)

  @queue_where(card => card.place == place)
}

// This sorts only the part's own cards, since a forecast asks for them at each part that's used.
pub fn Deck.queue_of(self, part: Part, place: Place) -> List<CardId> {
  claim every id in result { id < @cards.size and @cards[id].place == place }
  claim every id, card in @cards {
    result.has(id) == (card.place == place and card.part == part)
  }

  claim result.all_distinct(id => id)

  @queue_where(card => card.place == place and card.part == part)
}

fn Deck.queue_where(self, is_in: fn(Card) -> Bool) -> List<CardId> {
  var ids = List<CardId>()
  for id, card in @cards {
    if is_in(card) { ids.push(id) }
  }

  ids.sort_by(id => @cards[id].since)
  ids
}

// The part's card that has waited longest for a bin. A tie goes to the lower number.
pub fn Deck.next_to_fill(self, part: Part) -> CardId? {
  claim (result is none) == every card in @cards {
    card.part != part or card.place != :store or card.is_retiring
  }

  claim if result is some(id) {
    id < @cards.size
      and @cards[id].part == part
      and @cards[id].is_to_fill()
      and every other, card in @cards {
        if card.part == part and card.place == :store and not card.is_retiring {
          (@cards[id].since, id) <= (card.since, other)
        }
      }
  }

  @queue_of(part, :store).filter(id => @cards[id].is_to_fill()).min_by(id => (@cards[id].since, id))
}

pub fn Deck.units_at_station(self, part: Part) -> Int {
  @cards.sum(card => if card.part == part and card.place == :rack { card.units } else { 0 })
}

// How many of a part the line has taken so far.
pub spec fn Deck.units_used(self, part: Part) -> Int {
  @cards.sum(card => if card.part == part { card.units_used } else { 0 })
}

// How many of a part's cards have a bin or will call for one.
pub spec fn Deck.room_taken(self, part: Part) -> Int {
  @cards.count(card => card.part == part and (card.units > 0 or not card.is_retiring))
}

pub spec fn Deck.bins_aboard(self) -> Int { @cards.count(card => card.place == :train) }

// The stock on the floor: bins that have left the supermarket's shelves and aren't empty yet.
pub fn Deck.bins_on_floor(self) -> Int { @cards.count(card => card.units > 0) }

pub fn Deck.issue(edit self, part: Part, now: Int) -> CardId {
  claim result == old @cards.size and @cards == old @cards + [Card(part, now)]

  @cards.push(Card(part, now))
  @scans.push(scan_of(@cards, @cards.size - 1))
  @cards.size - 1
}

pub fn Deck.move_on(edit self, id: CardId, now: Int) {
  claim every other in 0..@cards.size { other == id or @cards[other] == old @cards[other] }
  claim @cards[id] == (old @cards)[id].moved_on(now) and @cards[id].since == now

  @cards[id].move_on(now)
  @scans.push(scan_of(@cards, id))
}

pub fn Deck.move_all(edit self, ids: [CardId], now: Int) {
  proved require ids.all_distinct(id => id) and ids.all(id => id < @cards.size)
  claim every id, was in old @cards {
    @cards[id] == (if ids.has(id) { was.moved_on(now) } else { was })
  }

  claim @bins_aboard()
    <= (old self).bins_aboard() + ids.count(id => (old @cards)[id].place == :dock)

  for id in ids { @move_on(id, now) }
}

pub fn Deck.give_to_runner(edit self, id: CardId, now: Int) {
  claim every other in 0..@cards.size { other == id or @cards[other] == old @cards[other] }
  claim @cards[id].is_carried((old @cards)[id], :runner, now)
  claim @scans == old @scans + [Scan { card: id, part: @cards[id].part, place: :runner, time: now }]
  claim every part: Part { @units_at_station(part) == (old self).units_at_station(part) }

  @cards[id].give_to_runner(now)
  @scans.push(scan_of(@cards, id))
}

// Fills a bin from the shelves, straight into the runner's hands.
pub fn Deck.pick_for_runner(edit self, id: CardId, now: Int) {
  claim every other in 0..@cards.size { other == id or @cards[other] == old @cards[other] }
  claim @cards[id].is_picked((old @cards)[id], now)
  claim @scans == old @scans + [Scan { card: id, part: @cards[id].part, place: :runner, time: now }]

  @cards[id].pick_for_runner(now)
  @scans.push(scan_of(@cards, id))
}

// Puts what the runner has on its rack.
pub fn Deck.take_from_runner(edit self, now: Int) {
  claim every id, was in old @cards {
    if was.place == :runner { @cards[id].is_carried(was, :rack, now) } else { @cards[id] == was }
  }

  for id in @queue(:runner) {
    @cards[id].take_from_runner(now)
    @scans.push(scan_of(@cards, id))
  }
}

// Takes one part from the oldest bin at its station, and returns false if there's none.
pub fn Deck.use_part(edit self, part: Part, now: Int) -> Bool {
  claim result == any card in old @cards { card.part == part and card.place == :rack }
  claim every other: Part {
    @units_used(other) == (old self).units_used(other) + Int(result and other == part)
  }

  claim every id, was in old @cards { was.place == :rack or @cards[id] == was }

  id = @queue_of(part, :rack).first() else return false
  @cards[id].use_part(now)
  if @cards[id].place != :rack { @scans.push(scan_of(@cards, id)) }
  true
}

pub fn Deck.retire(edit self, id: CardId) {
  claim @cards == with_mark(old @cards, id) and @scans == old @scans

  @cards[id].retire()
}

// Drops one of a part's loose cards, and returns false if there's none to drop.
pub fn Deck.lose(edit self, part: Part, now: Int) -> Bool {
  proved require @is_as_of(now)

  // Nothing tells the console.
  claim @scans == old @scans
  claim result == any card in old @cards { card.part == part and card.place.is_loose() }
  claim every id, was in old @cards {
    @cards[id] == was or (was.part == part and was.place.is_loose() and @cards[id].place == :lost)
  }

  id = @cards.find_where(card => card.part == part and card.place.is_loose()) else return false
  @cards[id].lose(now)
  true
}

// Finds every card that has been dropped.
pub fn Deck.sweep(edit self, now: Int) {
  claim every id, was in old @cards {
    if was.place == :lost { @cards[id].is_found(was, now) } else { @cards[id] == was }
  }

  for id in @queue(:lost) {
    @cards[id].hand_in(now)
    @scans.push(scan_of(@cards, id))
  }
}

// The scans that have been made since this was last called.
pub fn Deck.take_scans(edit self) -> List<Scan> {
  claim result == old @scans and @scans.is_empty() and @cards == old @cards

  replace(edit @scans, [])
}

fn scan_of(cards: [Card], id: CardId) -> Scan {
  card = cards[id]
  Scan { card: id, part: card.part, place: card.place, time: card.since }
}
