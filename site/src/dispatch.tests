import ./clock { at, tick }
import ./helpers { Move, crowded_dock, play, run_until }
import ./scan { Place, card_name }
import ./scenario { Scenario }
import ./shift { Shift }

fn names_in(shift: Shift, part: Part, place: Place) -> List<Text> {
  shift.true_floor().deck.queue_of(part, place).map(id => card_name(id, part))
}

fn on_hand(shift: Shift, part: Part) -> Int { shift.true_floor().deck.units_at_station(part) }

fn expect_refusal(shift: Shift, part: Part, why: Dispatch) {
  var ordered = copy shift
  ordered.send_runner(part)
  expect shift.dispatch_for(part) == why and ordered == shift
}

test "he takes the bin that has waited longest, delivers it in four minutes and is back in eight" {
  var shift = crowded_dock(at(7, 20))
  expect names_in(shift, :panniers, :dock) == ["P12", "P16"] and shift.ledger.bins_on_floor() == 17
  shift.send_runner(:panniers)
  expect names_in(shift, :panniers, :runner) == ["P12"]
  expect names_in(shift, :panniers, :dock) == ["P16"]
  expect shift.ledger.bins_on_floor() == 17 and shift.runner().runs_left() == 5
  expect shift.forecast().outlooks.all(outlook => outlook.starves_at is none)

  run_until(edit shift, at(7, 24) - tick)
  expect on_hand(shift, :panniers) == 10
  shift.step()
  expect on_hand(shift, :panniers) == 15

  run_until(edit shift, at(7, 28) - tick)
  expect_refusal(shift, :panniers, :out(at(7, 28)))
  shift.step()
  shift.send_runner(:panniers)
  expect names_in(shift, :panniers, :runner) == ["P16"]
}

test "a blocked aisle doesn't delay him, and he isn't sent for a part with no bin on the dock" {
  var shift = crowded_dock(at(7, 20))
  shift.suffer(:hold_tugger(15))
  expect_refusal(shift, :wheels, :no_bin)
  shift.send_runner(:panniers)
  run_until(edit shift, at(7, 24))
  p12 = shift.ledger.entries[11]
  expect (p12.name(), p12.last.place, p12.last.time) == ("P12", Place.rack, at(7, 24))
}

test "he takes a retiring card, which leaves as its last part is taken" {
  var shift = crowded_dock(at(7, 20))
  for _ in 0..5 { shift.retire_card(:panniers) }
  expect shift.ledger.circulating(:panniers, shift.now()).map(entry => entry.name()) == ["P16"]
  shift.send_runner(:panniers)
  expect names_in(shift, :panniers, :runner) == ["P12"] and shift.ledger.entries[11].is_retiring

  run_until(edit shift, at(7, 45) - tick)
  expect shift.true_floor().deck.cards[11].units == 1
  shift.step()
  expect shift.true_floor().deck.cards[11].place == :retired
}

test "he has six runs a shift" {
  var shift = Shift(Scenario.rush.setup(0))
  for run in 0..7 {
    run_until(edit shift, at(6, 8 * run))
    shift.add_card(:crates)
    run_until(edit shift, at(6, 8 * run + 1))
    if run == 6 { break }
    shift.send_runner(:crates)
    expect names_in(shift, :crates, :runner) == ["C{20 + run}"]
  }

  expect_refusal(shift, :crates, :no_run_left)
  expect shift.now() == at(6, 49) and names_in(shift, :crates, :dock) == ["C26"]
}

test "he can be sent in the shift's last tick, and not after it" {
  var shift = Shift(Scenario.rush.setup(0))
  run_until(edit shift, at(13, 58))
  shift.add_card(:crates)
  run_until(edit shift, shift_end - tick)
  expect shift.dispatch_for(:crates) is :ready(_)
  shift.step()
  expect_refusal(shift, :crates, :shift_over)
}

test "whatever is done, he goes just when the rules allow, and each bin arrives on time" (
  moves: List<(Move, Part)>,
) {
  // With so short a train, there are nearly always bins on the dock.
  var shift = crowded_dock(at(7, 20))
  shift.set_carts(2)
  var sent_at = List<Int>()
  for (move, part) in moves {
    if move is not (:send(_) | :follow_advice) { play(edit shift, move) }
    before = copy shift
    shift.send_runner(part)
    is_free = sent_at.size < 6 and sent_at.all(time => shift.now() - time >= 8 * minute)
    oldest = before.true_floor().deck.queue_of(part, :dock).first()
    if oldest is some(card) and is_free and not shift.is_over() {
      sent_at.push(shift.now())
      expect shift.true_floor().deck.queue(:runner) == [card]
      expect_delivery(shift, card)
    } else {
      expect shift == before
    }
  }
}

fn expect_delivery(shift: Shift, card: CardId) {
  var floor = copy shift.true_floor()
  for _ in 0..4 * minute / tick {
    carried = floor.deck.cards[card]
    expect carried.place == :runner and carried.units == carried.part.bin_size
    floor.step()
  }

  expect floor.deck.cards[card].place == :rack
}
