import ./clock { at, minute, shift_end, tick }
import ./helpers { Minutes, Move, play, run_until, rush_at }
import ./scenario { Scenario }

test "a hold-up is offered as the excuse for cards that it delayed, and not for old losses" {
  var shift = Shift(Scenario.butterfingers.setup(0))
  run_until(edit shift, at(9, 25))
  var false_alarms = 0
  for notice in notices(shift) {
    card = match notice.advice {
      :replace(id) | :write_off(id) => shift.true_floor().deck.cards[id]
      else => continue
    }

    expect notice.reason.contains("may only be late") == (card.place != :lost)
    if card.place != :lost { false_alarms += 1 }
  }

  expect false_alarms > 0 and shift.ledger.suspects(shift.now()).size == false_alarms + 3
}

fn Notice.blames_hold_up(self) -> Bool { @reason.contains("may only be late") }

test "a hold-up excuses the cards that it has delayed, however long it goes on" {
  var shift = Shift(Scenario.overstocked.setup(0))
  for _ in 0..3 {
    play(edit shift, :hold(15))
    play(edit shift, :wait(14))
  }

  late = notices(shift).filter(notice => notice.is_about_loss)
  expect not late.is_empty() and shift.true_floor().deck.queue(:lost).is_empty()
  expect late.all(notice => notice.blames_hold_up())
}

test "a hold-up doesn't excuse a card that was overdue before it began" {
  var shift = rush_at(at(6, 30))
  play(edit shift, :hold(15))
  expect notices(shift).map(notice => notice.reason) == ["Last scanned with the driver at 06:04."]
}

test "a card may only be late just if it waits for a tugger that hasn't yet driven for 22 minutes" (
  lost: Part,
  hold: Minutes,
  moves: List<Move>,
) {
  var shift = rush_at(at(6, 0))

  // The end of each tick in which the tugger didn't move.
  var stood_at = List<Int>()
  for move in [Move.drop(lost), :wait(10), :hold(hold)] + moves + [Move.wait(hold)] {
    :wait(minutes) = move else {
      play(edit shift, move)
      continue
    }

    for _ in 0..min(minutes * minute, shift_end - shift.now()) / tick {
      position = shift.tugger().position
      shift.step()
      if shift.tugger().position == position { stood_at.push(shift.now()) }
    }

    for notice in notices(shift) {
      (:replace(card) | :write_off(card)) = notice.advice else continue
      last = shift.ledger.entries[card].last
      driven = shift.now() - last.time - tick * stood_at.count(time => time > last.time)
      expect notice.blames_hold_up() == (last.place != :store and driven <= 22 * minute)
      expect notice.blames_hold_up() or shift.true_floor().deck.cards[card].place == :lost
    }
  }
}

test "whatever is done, each button does something, and the forecast starts from the real stock" (
  scenario: Scenario,
  moves: List<Move>,
) {
  var shift = Shift(scenario.setup(moves.size))
  for move in moves { play(edit shift, move) }
  expect Set.of(notices(shift).map(notice => notice.id)).size == shift.advice().size
  for notice in notices(shift) {
    var pressed = copy shift
    pressed.follow(notice.advice)
    expect (pressed != shift) == (notice.button is not none)
  }

  for outlook in shift.forecast().outlooks {
    expect outlook.on_hand[0] == shift.true_floor().deck.units_at_station(outlook.part)
  }
}
