import ./clock { at, tick }
import ./helpers { Move, crowded_dock, play, run_until, rush_at }
import ./scan { Place, card_name }
import ./shift { Shift }

fn names_in(shift: Shift, part: Part, place: Place) -> List<Text> {
  shift.true_floor().deck.queue_of(part, place).map(id => card_name(id, part))
}

fn on_hand(shift: Shift, part: Part) -> Int { shift.true_floor().deck.units_at_station(part) }

fn expect_refusal(shift: Shift, part: Part, why: Dispatch) {
  var ordered = copy shift
  ordered.send_runner(part)
  expect shift.dispatch_for(part) == why and ordered == shift
}

test "he takes the bin that has waited longest, delivers it in four minutes and is back in eight" {
  var shift = crowded_dock(at(7, 20))
  expect names_in(shift, :panniers, :dock) == ["P12", "P16"] and shift.ledger.bins_on_floor() == 17
  shift.send_runner(:panniers)
  expect names_in(shift, :panniers, :runner) == ["P12"]
  expect names_in(shift, :panniers, :dock) == ["P16"]
  expect shift.ledger.bins_on_floor() == 17 and shift.runner().runs_left() == 5
  expect shift.forecast().outlooks.all(outlook => outlook.starves_at is none)

  run_until(edit shift, at(7, 24) - tick)
  expect on_hand(shift, :panniers) == 10
  shift.step()
  expect on_hand(shift, :panniers) == 15

  run_until(edit shift, at(7, 28) - tick)
  expect_refusal(shift, :panniers, :out(at(7, 28)))
  shift.step()
  shift.send_runner(:panniers)
  expect names_in(shift, :panniers, :runner) == ["P16"]
}

test "a blocked aisle doesn't delay him, and he isn't sent with neither a bin nor a card" {
  var shift = crowded_dock(at(7, 20))
  shift.suffer(:hold_tugger(15))
  expect_refusal(shift, :wheels, :no_bin_or_card)
  shift.send_runner(:panniers)
  run_until(edit shift, at(7, 24))
  p12 = shift.ledger.entries[11]
  expect (p12.name(), p12.last.place, p12.last.time) == ("P12", Place.rack, at(7, 24))
}

test "he takes a retiring card, which leaves as its last part is taken" {
  var shift = crowded_dock(at(7, 20))
  for _ in 0..5 { shift.retire_card(:panniers) }
  expect shift.ledger.circulating(:panniers, shift.now()).map(entry => entry.name()) == ["P16"]
  shift.send_runner(:panniers)
  expect names_in(shift, :panniers, :runner) == ["P12"] and shift.ledger.entries[11].is_retiring

  run_until(edit shift, at(7, 45) - tick)
  expect shift.true_floor().deck.cards[11].units == 1
  shift.step()
  expect shift.true_floor().deck.cards[11].place == :retired
}

test "he has six runs a shift" {
  var shift = rush_at(at(6, 0))
  for run in 0..7 {
    run_until(edit shift, at(6, 8 * run))
    shift.add_card(:crates)
    run_until(edit shift, at(6, 8 * run + 1))
    if run == 6 { break }
    shift.send_runner(:crates)
    expect names_in(shift, :crates, :runner) == ["C{20 + run}"]
  }

  expect_refusal(shift, :crates, :no_run_left)
  expect shift.now() == at(6, 49) and names_in(shift, :crates, :dock) == ["C26"]
}

test "he can be sent in the shift's last tick, and not after it" {
  var shift = rush_at(at(13, 58))
  shift.add_card(:crates)
  run_until(edit shift, shift_end - tick)
  expect shift.dispatch_for(:crates) is :from_dock(_)
  shift.step()
  expect_refusal(shift, :crates, :shift_over)
}

test "whatever is done, he goes just when the rules allow, and each bin arrives on time" (
  moves: List<(Move, Part)>,
) {
  // With so short a train, there are nearly always bins on the dock.
  var shift = crowded_dock(at(7, 20))
  shift.set_carts(2)
  var sent_at = List<Int>()
  for (move, part) in moves {
    if move is not (:send(_) | :follow_advice) { play(edit shift, move) }
    before = copy shift
    shift.send_runner(part)
    is_free = sent_at.size < 6 and sent_at.all(time => shift.now() - time >= 8 * minute)
    if card_to_take(before, part) is some(card) and is_free and not shift.is_over() {
      sent_at.push(shift.now())
      expect shift.true_floor().deck.queue(:runner) == [card]
      expect_delivery(shift, card)
    } else {
      expect shift == before
    }
  }
}

// The card that he should take, going by the real cards: the oldest on the dock, or else the oldest
// at the supermarket that isn't retiring. A tie goes to the lower number.
fn card_to_take(shift: Shift, part: Part) -> CardId? {
  cards = shift.true_floor().deck.cards
  for place in [Place.dock, :store] {
    var best: CardId? = none
    for id, card in cards {
      if card.part != part or card.place != place { continue }
      if place == :store and card.is_retiring { continue }
      if best is some(other) and cards[other].since <= card.since { continue }
      best = id
    }

    if best is not none { return best }
  }

  none
}

fn expect_delivery(shift: Shift, card: CardId) {
  var floor = copy shift.true_floor()
  for _ in 0..4 * minute / tick {
    carried = floor.deck.cards[card]
    expect carried.place == :runner and carried.units == carried.part.bin_size
    floor.step()
  }

  expect floor.deck.cards[card].place == :rack
}

test "with an empty dock he picks from the shelves, ahead of the picker's queue" {
  var shift = rush_at(at(6, 11))
  expect Part.all.flat_map(part => names_in(shift, part, :store))
    == ["W1", "W2", "M8", "B11", "P15", "C19"]
  expect shift.ledger.count_in(:dock, shift.now()) == 0 and shift.ledger.bins_on_floor() == 10
  shift.send_runner(:crates)
  expect names_in(shift, :crates, :runner) == ["C19"]
  expect shift.ledger.bins_on_floor() == 11 and shift.runner().runs_left() == 5

  run_until(edit shift, at(6, 15) - tick)
  expect on_hand(shift, :crates) == 2
  shift.step()
  expect on_hand(shift, :crates) == 6 and shift.ledger.count_in(:train, shift.now()) == 5
}

fn time_docked(take shift: Shift, part: Part, name: Str) -> Int {
  while not names_in(shift, part, :dock).has(name) { shift.step() }
  shift.now()
}

test "a tie at the supermarket goes to the lower number, and the picker loses no turn" {
  var shift = rush_at(at(6, 11))
  expect time_docked(shift, :crates, "C19") == at(6, 13)
  expect shift.dispatch_for(:wheels) == :from_shelves(0)
  shift.send_runner(:wheels)
  expect names_in(shift, :wheels, :runner) == ["W1"]
  expect time_docked(shift, :wheels, "W2") == at(6, 11) + 20
  expect time_docked(shift, :crates, "C19") == at(6, 12) + 40
}

test "a bin on the dock is taken first, though a card is waiting" {
  var shift = rush_at(at(6, 11) + 20)
  expect names_in(shift, :wheels, :store) == ["W2"] and shift.dispatch_for(:wheels) == :from_dock(0)
  shift.send_runner(:wheels)
  expect names_in(shift, :wheels, :runner) == ["W1"]
  expect time_docked(shift, :wheels, "W2") == at(6, 11) + 40
}

test "he can pick for a new card before the clock starts" {
  var shift = rush_at(at(6, 0))
  expect_refusal(shift, :crates, :no_bin_or_card)
  shift.add_card(:crates)
  shift.send_runner(:crates)
  expect names_in(shift, :crates, :runner) == ["C20"] and shift.ledger.bins_on_floor() == 13
  run_until(edit shift, at(6, 4) - tick)
  expect on_hand(shift, :crates) == 4
  shift.step()
  expect on_hand(shift, :crates) == 8
}

test "a run from the shelves keeps him out for eight minutes, and uses one of the six" {
  var shift = rush_at(at(6, 4))
  shift.add_card(:crates)
  shift.send_runner(:crates)
  run_until(edit shift, at(6, 12) - tick)
  expect_refusal(shift, :panniers, :out(at(6, 12)))
  shift.step()
  expect shift.dispatch_for(:panniers) == :from_shelves(14)
  shift.send_runner(:panniers)
  expect names_in(shift, :panniers, :runner) == ["P15"] and shift.runner().runs_left() == 4
}

test "he picks nothing from the shelves with no run left, or after the shift" {
  var shift = rush_at(at(6, 0))
  for run in 1..=6 {
    shift.add_card(:crates)
    shift.send_runner(:crates)
    run_until(edit shift, at(6, 8 * run))
  }

  shift.add_card(:motors)
  expect_refusal(shift, :motors, :no_run_left)

  var over = rush_at(shift_end - tick)
  over.add_card(:motors)
  expect over.dispatch_for(:motors) is :from_shelves(_)
  over.step()
  over.add_card(:crates)
  expect_refusal(over, :crates, :shift_over)
}

test "a retiring card at the supermarket gets no bin from him" {
  var shift = rush_at(at(6, 11))
  shift.retire_card(:crates)
  expect names_in(shift, :crates, :store) == ["C19"] and shift.ledger.entries[18].is_retiring
  expect_refusal(shift, :crates, :no_bin_or_card)

  // W3 is retired first, since it has been loose for longer than W1.
  for _ in 0..2 { shift.retire_card(:wheels) }
  expect shift.ledger.entries[0].is_retiring and shift.dispatch_for(:wheels) == :from_shelves(1)
  shift.send_runner(:wheels)
  expect names_in(shift, :wheels, :runner) == ["W2"]
}

test "a card that was dropped at the supermarket gets no bin, and is offered until it's overdue" {
  var shift = rush_at(at(6, 11))
  shift.suffer(:drop_card(:crates))
  expect names_in(shift, :crates, :lost) == ["C19"]
  expect_refusal(shift, :crates, :from_shelves(18))

  // He takes the next card that's really there.
  var added = copy shift
  added.add_card(:crates)
  added.send_runner(:crates)
  expect names_in(added, :crates, :runner) == ["C20"] and names_in(added, :crates, :lost) == ["C19"]

  // With the aisle blocked, no other card comes in meanwhile.
  shift.suffer(:hold_tugger(30))
  run_until(edit shift, at(6, 33))
  expect_refusal(shift, :crates, :from_shelves(18))
  shift.step()
  expect_refusal(shift, :crates, :no_bin_or_card)
  shift.suffer(:sweep)
  shift.send_runner(:crates)
  expect names_in(shift, :crates, :runner) == ["C19"]
}

type Ticks = Int where 0 <= it <= 6

test "whatever is done as cards come in, he takes the right one, and the console names it" (
  start: Ticks,
  moves: List<(Move, Ticks)>,
) {
  // Waits are kept to seconds, since the picker soon clears the queue.
  var shift = rush_at(at(6, 11) + start * tick)
  for (move, ticks) in moves {
    if move is :wait(_) | :send(_) | :follow_advice {
      for _ in 0..ticks { shift.step() }
    } else {
      play(edit shift, move)
    }

    for part in Part.all { expect_right_card(shift, part) }
  }
}

fn expect_right_card(shift: Shift, part: Part) {
  var sent = copy shift
  sent.send_runner(part)
  (cards, dispatch) = (shift.true_floor().deck.cards, shift.dispatch_for(part))
  is_misled = dispatch is :from_shelves(named) and cards[named].place == :lost
  card = card_to_take(shift, part) else {
    expect sent == shift and (dispatch == :no_bin_or_card or is_misled)
    return
  }

  expect sent.true_floor().deck.queue(:runner) == [card]
  if cards[card].place == :dock {
    expect dispatch == :from_dock(card)
  } else {
    expect dispatch == :from_shelves(card) or is_misled
  }

  expect_delivery(sent, card)
}
