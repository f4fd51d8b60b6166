import ./advice { rack_room }
import ./clock { at, tick, whole_minutes }
import ./helpers { Minutes, Move, play, run_until, rush_at }
import ./plan { Plan }
import ./scenario { Scenario }
import ./wording { notices }

fn Shift.suspects(self) -> List<CardId> { @ledger.suspects(@now()).map(entry => entry.last.card) }

fn calm() -> Shift { Shift(Setup { plan: Plan.steady(:balanced), carts: 5 }) }

fn Shift.expect_sound(self) {
  cards = @floor.deck.cards
  expect @ledger.entries.size == cards.size
  for id, card in cards {
    entry = @ledger.entries[id]
    expect entry.is_retiring == card.is_retiring
    if card.place != :lost {
      expect (entry.last.place, entry.last.time) == (card.place, card.since)
    } else if not card.is_retiring and @now() > card.since + 22 * minute {
      expect @suspects().has(id)
    }
  }

  expect @floor.deck.queue(:train).size <= @floor.tugger.capacity()
  expect @floor.deck.queue(:runner).size <= 1
  for part in Part.all {
    expect cards.any(card => card.part == part and not card.is_retiring)
    expect cards.count(card => card.part == part and card.units > 0) <= rack_room
  }
}

test "whatever is done, the ledger follows the deck, losses are noticed and nothing overflows" (
  scenario: Scenario,
  moves: List<Move>,
) {
  var shift = Shift(scenario.setup(moves.size))
  for move in moves {
    play(edit shift, move)
    shift.expect_sound()
    play(edit shift, :wait(3))
    shift.expect_sound()
  }
}

test "while the tugger keeps time, only a card that's really lost is suspected" {
  setup = each(Scenario.rush, :fleet, :overstocked).setup(0)
  var shift = Shift(setup)
  shift.set_automatic(each(true, false))
  while not shift.is_over() {
    shift.step()
    expect shift.suspects().all(card => shift.floor.deck.cards[card].place == :lost)
  }
}

test "the console can't tell that a card was dropped until its scan is overdue" {
  var shift = calm()
  ledger = copy shift.ledger
  shift.suffer(:drop_card(:wheels))
  lost = shift.floor.deck.queue(:lost)
  expect lost.size == 1 and shift.ledger == ledger

  run_until(edit shift, ledger.entries[lost[0]].last.time + 22 * minute)
  expect shift.advice().is_empty()
  shift.step()
  expect shift.advice() == [:replace(lost[0])]
}

fn Shift.expect_same_console(self, other: Shift) {
  expect (@ledger, @journal, @tally) == (other.ledger, other.journal, other.tally)
  expect notices(self) == notices(other) and @forecast() == other.forecast()
  expect Part.all.all(part => @dispatch_for(part) == other.dispatch_for(part))
}

test "until a dropped card would have been scanned, the console says what it would have said" (
  part: Part,
  is_automatic: Bool,
  is_held: Bool,
  moves: List<Move>,
) {
  var kept = calm()
  kept.set_automatic(is_automatic)
  while kept.floor.deck.queue_of(part, :post).is_empty() { kept.step() }

  // With the aisle blocked, the card falls overdue and can be given up in both shifts.
  if is_held { kept.suffer(:hold_tugger(90)) }
  var dropped = copy kept
  dropped.suffer(:drop_card(part))
  [card] = dropped.floor.deck.queue(:lost) else panic("expected one lost card")
  dropped.expect_same_console(kept)

  for move in moves.filter(move => move is not (:drop(_) | :sweep)) {
    for next in [Move.wait(5), move] {
      play(edit kept, next)
      play(edit dropped, next)
      if kept.ledger.entries[card].last != dropped.ledger.entries[card].last { return }
      dropped.expect_same_console(kept)
    }
  }
}

test "a card that's to be dropped while none is loose goes as soon as one is, and unannounced" {
  var shift = Shift(Setup { plan: Plan.steady(:balanced), spare_cards: -9 })
  while shift.floor.deck.cards[0].place != :rack { shift.step() }
  shift.suffer(:drop_card(:wheels))
  while shift.floor.deck.cards[0].place == :rack { shift.step() }
  expect shift.floor.deck.queue(:lost) == [0]
  expect shift.ledger.entries[0].last.place == :post and shift.suspects().is_empty()

  // It's dropped only once.
  shift.suffer(:sweep)
  shift.step()
  expect shift.floor.deck.queue(:lost).is_empty()
}

fn Shift.lost(self, part: Part) -> List<Text> {
  @floor.deck.queue_of(part, :lost).map(id => @ledger.entries[id].name())
}

test "three drops that find no card to lose take only the next one" {
  var shift = rush_at(at(6, 20))
  for _ in 0..3 { shift.suffer(:drop_card(:crates)) }
  while shift.lost(:crates).is_empty() { shift.step() }
  expect shift.lost(:crates) == ["C18"] and shift.now() / minute == at(6, 34) / minute
  run_until(edit shift, at(7, 40))
  expect shift.lost(:crates) == ["C18"]
}

test "two drops that each find a card lose both at once" {
  var shift = rush_at(at(6, 11))
  for _ in 0..2 { shift.suffer(:drop_card(:wheels)) }
  expect shift.lost(:wheels) == ["W1", "W2"]
}

test "a sweep calls off a drop that's waiting" {
  var shift = rush_at(at(7, 40))
  for mishap in [Mishap.sweep, :drop_card(:motors), :sweep] { shift.suffer(mishap) }
  run_until(edit shift, at(8, 0))
  expect shift.floor.deck.queue(:lost).is_empty()
  run_until(edit shift, shift_end)
  expect whole_minutes(shift.tally.stopped_seconds()) == 158
}

test "a shift's own drops wait one at a time, and its own sweep calls them off" {
  drops = List.filled(3, Event { time: at(6, 20), mishap: :drop_card(:crates) })
  sweep = Event { time: at(6, 30), mishap: :sweep }
  (events, lost) = each((copy drops, 1), (drops + [sweep], 0))
  var shift = Shift(Setup { ..Scenario.rush.setup(0), events })
  run_until(edit shift, at(7, 40))
  expect shift.lost(:crates).size == lost
}

test "a blocked aisle raises false alarms, which the next scans clear" {
  var shift = calm()
  shift.suffer(:hold_tugger(25))
  run_until(edit shift, at(6, 25))
  expect not shift.suspects().is_empty() and shift.floor.deck.queue(:lost).is_empty()
  run_until(edit shift, at(6, 45))
  expect shift.suspects().is_empty()
}

test "a card is replaced only once, and gets no refill if it turns up" {
  var shift = calm()
  shift.suffer(:drop_card(:wheels))
  lost = shift.floor.deck.queue(:lost)[0]
  (issued, filled) = (shift.ledger.entries.size, shift.floor.deck.cards[lost].bins_filled)
  shift.replace_card(lost)
  expect shift.ledger.entries.size == issued

  run_until(edit shift, at(6, 30))
  for _ in 0..2 { shift.replace_card(lost) }
  expect shift.ledger.entries.size == issued + 1
  shift.suffer(:sweep)
  run_until(edit shift, at(8, 0))
  expect shift.floor.deck.cards[lost].place == :retired
  expect shift.floor.deck.cards[lost].bins_filled == filled
}

test "the cards that the console asks for keep a steady line going, and one fewer doesn't" {
  mix = each(Mix.commuter, :balanced, :electric)
  spare_cards = each(0, -1)
  var shift = Shift(Setup { plan: Plan.steady(mix), spare_cards, carts: 5 })
  run_until(edit shift, shift_end)
  expect (shift.tally.stopped_seconds() == 0) == (spare_cards == 0)
}

test "a cart is advised once the train has left bins behind, and not again until it's tried" {
  var shift = calm()
  shift.set_carts(2)
  run_until(edit shift, at(6, 20))
  shift.set_carts(4)
  expect shift.floor.tugger.left_behind > 0 and not shift.advice().has(:hitch_cart)
  run_until(edit shift, at(6, 40))
  expect shift.floor.tugger.left_behind > 0 and shift.advice().has(:hitch_cart)
}

test "the tally agrees with counting the floor by hand" {
  var shift = rush_at(at(6, 0))
  var stopped = 0, short_of_motors = 0, bins = 0, starved = List<(Int, List<Part>)>()
  while not shift.is_over() {
    worked = shift.floor.line.worked
    shift.step()
    if shift.floor.line.worked == worked { stopped += tick }
    if shift.floor.line.starved().has(:motors) { short_of_motors += tick }
    if shift.floor.line.is_stopped() { starved.push((shift.now(), shift.floor.line.starved())) }
    bins += shift.floor.deck.cards.count(card => card.place.has_bin())
  }

  expect shift.tally.stopped_seconds() == stopped and stopped > short_of_motors > 0
  expect shift.tally.starved_seconds(:motors) == short_of_motors
  expect shift.tally.average_bins() == F64(bins) / 2880.0
  expect shift.tally.stock.size == 481
  expect starved == shift.tally.stops.flat_map(stop => {
    List.filled_by(stop.seconds / tick, nth => (stop.from + (nth + 1) * tick, stop.parts))
  })
}

test "nothing moves after the shift, and the past can't be replanned" {
  var shift = calm()
  run_until(edit shift, shift_end)
  over = copy shift
  shift.step()
  shift.replan(0, :fleet)
  expect shift == over
}

test "a shift that's left alone issues no card and retires none, however long it starves" {
  part = each(Part.wheels, :motors, :batteries, :panniers, :crates)
  var shift = calm()
  shift.follow(:retire(part, rack_room, rack_room))
  marks = shift.floor.deck.cards.map(card => card.is_retiring)
  run_until(edit shift, shift_end)
  expect shift.tally.starved_seconds(part) > 60 * minute
  expect shift.floor.deck.cards.map(card => card.is_retiring) == marks
}

test "an overdue card isn't written off if it's the last of its part" {
  var shift = Shift(Setup { plan: Plan.steady(:balanced), spare_cards: -9 })
  shift.suffer(:drop_card(:wheels))
  run_until(edit shift, at(7, 30))
  expect shift.suspects() == [0]
  before = copy shift
  shift.write_off(0)
  expect shift == before
}

test "advice to add or retire is followed in full, as far as the rack and the last card allow" {
  (part, count) = (each(Part.wheels, :crates), each(0..=rack_room))
  var added = calm(), retired = Shift(Setup { plan: Plan.steady(:balanced), spare_cards: 9 })
  before = added.ledger.circulating(part, added.now()).size
  added.follow(:add(part, count, count))
  retired.follow(:retire(part, count, rack_room))
  expect added.ledger.circulating(part, added.now()).size == min(before + count, 10)
  expect retired.ledger.circulating(part, retired.now()).size == max(10 - count, 1)
}

test "a short hold-up doesn't cut a longer one short" {
  var shift = calm()
  shift.suffer(:hold_tugger(15))
  shift.suffer(:hold_tugger(5))
  position = shift.floor.tugger.position
  run_until(edit shift, at(6, 15))
  expect shift.floor.tugger.position == position
  shift.step()
  expect shift.floor.tugger.position == position + tick
}

test "when two cards go missing and one was spare, the console replaces only one for her" {
  var shift = Shift(Setup { plan: Plan.steady(:balanced), spare_cards: 1, carts: 5 })
  for _ in 0..2 { shift.suffer(:drop_card(:wheels)) }
  run_until(edit shift, at(6, 30))
  issued = shift.ledger.entries.size
  expect shift.suspects().size == 2
  shift.set_automatic(true)
  run_until(edit shift, at(6, 32))
  expect shift.ledger.entries.size == issued + 1 and shift.suspects().is_empty()
}

type Spares = Int where 0 <= it <= 4

test "following its own advice, the console never issues a card that its part doesn't need" (
  spare_cards: Spares,
  hold: Minutes,
  moves: List<Move>,
) {
  var shift = Shift(Setup { plan: Plan.steady(:balanced), spare_cards })
  for move in [Move.hold(hold), :wait(hold)] + moves {
    play(edit shift, move)
    var automatic = copy shift
    automatic.set_automatic(true)
    automatic.step()
    for issued in automatic.floor.deck.cards[shift.floor.deck.cards.size..] {
      held = automatic.ledger.circulating(issued.part, shift.now()).size
      expect held <= shift.need_for(issued.part).cards
    }
  }
}

test "cards that are issued and retired at once don't keep the others waiting at the supermarket" {
  var shift = Shift(Scenario.overstocked.setup(0))
  for _ in 0..80 {
    shift.add_card(:crates)
    shift.retire_card(:crates)
  }

  shift.add_card(:wheels)
  run_until(edit shift, at(6, 23))
  expect shift.suspects().is_empty()
  expect shift.floor.deck.cards.last()?.bins_filled == 1
}
