import ./clock { at }
import ./helpers { run_until }
import ./scenario { Scenario }

test "a hold-up is offered as the excuse for cards that it delayed, and not for old losses" {
  var shift = Shift(Scenario.butterfingers.setup(0))
  run_until(edit shift, at(9, 25))
  var false_alarms = 0
  for notice in notices(shift) {
    card = match notice.advice {
      :replace(id) | :write_off(id) => shift.floor.deck.cards[id]
      else => continue
    }

    expect notice.reason.contains("may only be late") == (card.place != :lost)
    if card.place != :lost { false_alarms += 1 }
  }

  expect false_alarms > 0 and shift.ledger.suspects(shift.now()).size == false_alarms + 3
}
