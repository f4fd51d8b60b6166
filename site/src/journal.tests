import ./clock { at, time_text }
import ./helpers { play, run_until }
import ./scenario { Scenario }
import ./shift { Shift }

fn log(shift: Shift) -> List<Text> {
  shift.journal.notes.map(note => "{time_text(note.time)} {note.text}")
}

test "the log tells a lost card's story as the console saw it" {
  var shift = Shift(Scenario.rush.setup(0))
  run_until(edit shift, at(6, 30))
  play(edit shift, :follow_advice)
  run_until(edit shift, at(6, 40))
  shift.suffer(:sweep)
  expect log(shift) == [
    "06:26 P14 is overdue.",
    "06:30 P14 is marked for retirement.",
    "06:30 P20 is issued.",
    "06:40 P14 turns up. It was retired, so it gets no refill.",
  ]
}

test "each stop is logged once, with as many minutes as the tally gives it" {
  var shift = Shift(Scenario.rush.setup(0))
  run_until(edit shift, at(7, 20))
  [stop] = shift.tally.stops else panic("expected one stop")
  expect log(shift)[1..].map(line => line[6..])
    == ["The line stops for panniers.", "The line runs again, after {minutes_text(stop.seconds)}."]
}

test "a full train and a card that leaves are logged" {
  var shift = Shift(Scenario.rush.setup(0))
  shift.set_carts(2)
  shift.retire_card(:wheels)
  run_until(edit shift, at(6, 20))

  // Seven cards were loose. One is retired and one is lost, and four of the other five fit.
  expect log(shift)[1..] == [
    "06:11 W1 leaves the loop, its bin empty.",
    "06:15 The train is full, and leaves 1 bin behind.",
  ]
}
