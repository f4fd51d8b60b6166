import ./clock { at, tick, time_text, whole_minutes }
import ./helpers { Move, crowded_dock, play, run_until }
import ./plan { Mix }
import ./scenario { Scenario, Setup }
import ./shift { Shift }
import ./tally { Tally }

fn without_mishaps(scenario: Scenario) -> Shift { Shift(Setup { ..scenario.setup(0), events: [] }) }

test "if nothing goes wrong, the forecast is exactly what then happens" (
  scenario: Scenario,
  moves: List<Move>,
) {
  var shift = without_mishaps(scenario)
  for move in moves {
    if move is not (:drop(_) | :hold(_)) { play(edit shift, move) }
  }

  expect_exact_forecast(shift)
}

test "once a lost card is overdue, the forecast is exact again, whether or not it's given up" (
  part: Part,
  is_given_up: Bool,
) {
  var shift = without_mishaps(:fleet)
  while shift.true_floor().deck.queue_of(part, :post).is_empty() { shift.step() }
  shift.suffer(:drop_card(part))
  while shift.ledger.suspects(shift.now()).is_empty() { shift.step() }
  if is_given_up { play(edit shift, :follow_advice) }
  expect_exact_forecast(shift)
}

test "the forecast is exact at every point of a run, and supposes no other" {
  var shift = crowded_dock(at(7, 20))
  shift.send_runner(:panniers)
  run_until(edit shift, at(7, 20) + each(0, 10, 230, 240, 250, 480))
  expect_exact_forecast(shift)
}

test "the forecast includes a bin from the shelves, from the moment that he picks it" {
  var shift = without_mishaps(:rush)
  run_until(edit shift, at(6, 11))
  shift.send_runner(:crates)

  // One crate is used at 06:14:10, and his four come at 06:15.
  expect shift.forecast().outlooks[Int(Part.crates)].on_hand[3..5] == [3, 6]
  run_until(edit shift, at(6, 11) + each(0, 10, 230, 240, 250, 480))
  expect_exact_forecast(shift)
}

test "the stop on the crowded dock is foreseen, and is counted down as it goes on" {
  var shift = crowded_dock(at(7, 20))
  expect first_to_starve(shift.forecast().outlooks) == (Part.panniers, at(7, 38))
  expect whole_minutes(shift.forecast().stopped_seconds) == 7
  run_until(edit shift, at(7, 40))
  expect shift.line().is_stopped()
  expect_exact_forecast(shift)

  run_until(edit shift, at(7, 50))
  expect shift.journal.notes
      .filter(note => note.text.starts_with("The line"))
      .map(note => { time_text(note.time) })
    == ["07:01", "07:04", "07:38", "07:44"]
}

test "the forecast supposes that a hold-up is about to end" {
  var shift = without_mishaps(:rush)
  before = shift.forecast().outlooks
  shift.suffer(:hold_tugger(15))
  expect shift.forecast().outlooks == before
}

fn expect_exact_forecast(shift: Shift) {
  outlooks = shift.forecast().outlooks
  var floor = copy shift.true_floor()
  var starved_at = Map<Part, Int>(), tally = Tally(floor)
  for elapsed in 0..=horizon by tick {
    for part in floor.line.starved() { _ = starved_at.get_or_insert(part, floor.now) }
    if elapsed % minute == 0 {
      expect outlooks.map(it => it.on_hand[elapsed / minute]) == readings_from(floor).on_hand
    }

    if elapsed == horizon { break }
    floor.step()
    tally.count(floor)
  }

  for outlook in outlooks { expect outlook.starves_at == starved_at.get(outlook.part) }
  expect shift.forecast().stopped_seconds == tally.stopped_seconds()
}

test "a rush is foreseen, and enough cards in good time avert it" {
  var shift = without_mishaps(:rush)
  expect first_to_starve(shift.forecast().outlooks) is none
  run_until(edit shift, at(7, 10))
  (part, time) = first_to_starve(shift.forecast().outlooks) else panic("no warning")
  expect part is :motors | :batteries
  expect at(8, 0) < time < at(8, 40)

  shift.set_carts(5)
  play(edit shift, :follow_advice)
  expect shift.forecast().outlooks[Int(part)].starves_at is none
}

test "a lost card doesn't show in the forecast until its scan is overdue" {
  var shift = Shift(Setup { plan: Plan.steady(Mix.balanced), carts: 5 })
  before = shift.forecast().outlooks
  for _ in 0..2 { shift.suffer(:drop_card(:wheels)) }
  expect shift.forecast().outlooks == before and first_to_starve(before) is none
  run_until(edit shift, at(6, 25))
  expect first_to_starve(shift.forecast().outlooks) is some((:wheels, _))
}

test "the first to starve is the earliest, whatever the order of the stations" {
  outlooks = [
    Outlook { part: :wheels },
    Outlook { part: :motors, starves_at: 50 },
    Outlook { part: :crates, starves_at: 20 },
  ]
  expect first_to_starve(outlooks) == (Part.crates, 20)
}
