import ./clock { at, minute, time_text }
import ./helpers { Move, crowded_dock, play, run_until, rush_at }
import ./product { Part }
import ./shift { Shift }

fn log(shift: Shift) -> List<Text> {
  shift.journal.notes.map(note => "{time_text(note.time)} {note.text}")
}

test "the log tells a lost card's story as the console saw it" {
  var shift = rush_at(at(6, 30))
  play(edit shift, :follow_advice)
  run_until(edit shift, at(6, 40))
  shift.suffer(:sweep)
  expect log(shift) == [
    "06:26 P14 is overdue.",
    "06:30 P14 is marked for retirement.",
    "06:30 P20 is issued.",
    "06:40 P14 turns up. It was retired, so it gets no refill.",
  ]
}

test "each stop is logged once, with as many minutes as the tally gives it" {
  shift = rush_at(at(7, 20))
  [stop] = shift.tally.stops else panic("expected one stop")
  expect log(shift)[1..].map(line => line[6..])
    == ["The line stops for panniers.", "The line runs again, after {minutes_text(stop.seconds)}."]
}

test "a full train and a card that leaves are logged" {
  var shift = rush_at(at(6, 0))
  shift.set_carts(2)
  shift.retire_card(:wheels)
  run_until(edit shift, at(6, 20))

  // Seven cards were loose. One is retired and one is lost, and four of the other five fit.
  expect log(shift)[1..] == [
    "06:11 W1 leaves the loop, its bin empty.",
    "06:15 The train is full, and leaves 1 bin behind.",
  ]
}

test "a full train is logged once, even if it's held up as it sets off" {
  var shift = rush_at(at(6, 0))
  shift.set_carts(2)
  run_until(edit shift, at(6, 15))
  shift.suffer(:hold_tugger(5))
  run_until(edit shift, at(6, 25))
  expect log(shift) == [
    "06:15 The train is full, and leaves 2 bins behind.",
    "06:15 The aisle is blocked, and the tugger has to wait.",
  ]
}

test "the runner's sending and his delivery are logged, and an order that's refused isn't" {
  var shift = crowded_dock(at(7, 20))
  known = shift.journal.notes.size
  for _ in 0..2 { shift.send_runner(:panniers) }
  run_until(edit shift, at(7, 30))
  expect log(shift)[known..]
    == ["07:20 The runner sets off with P12.", "07:24 The runner delivers P12 to its rack."]
}

test "the log speaks of the shelves only for a bin that he picked there" {
  (seconds, note) = each((0, "W1 from the shelves."), (20, "W1."))
  var shift = rush_at(at(6, 11) + seconds)
  shift.send_runner(:wheels)
  run_until(edit shift, at(6, 20))
  expect log(shift)
    == ["06:11 The runner sets off with {note}", "06:15 The runner delivers W1 to its rack."]
}

// What there is to say of a tick, going by the ledger, the line and the tugger on each side of it.
fn news(before: Shift, after: Shift) -> List<Text> {
  var lines = List<Text>()
  for id, entry in after.ledger.entries {
    was = before.ledger.entries[id].last
    is_loose = was.place is :post | :pouch | :store
    unseen = after.now() - was.time
    if entry.last == was {
      if is_loose and unseen == 22 * minute + tick and not entry.is_retiring {
        lines.push("{entry.name()} is overdue")
      }
    } else if was.place == :runner {
      lines.push("The runner delivers {entry.name()}")
    } else if is_loose and unseen > 22 * minute {
      lines.push("{entry.name()} turns up")
    } else if entry.last.place == :retired {
      lines.push("{entry.name()} leaves the loop")
    }
  }

  (tugger, line) = (after.tugger(), after.line())
  has_set_off = tugger.position < before.tugger().position
  if has_set_off and tugger.left_behind > 0 { lines.push("The train is full") }
  if line.is_stopped() != before.line().is_stopped() {
    lines.push(if line.is_stopped() { "The line stops" } else { "The line runs again" })
  }

  lines
}

test "as time passes, the log says all that there is to say and nothing else" (
  lost: Part,
  moves: List<Move>,
) {
  var shift = rush_at(at(6, 0))
  for move in [Move.drop(lost), :wait(30)] + moves {
    :wait(minutes) = move else {
      play(edit shift, move)
      continue
    }

    for _ in 0..minutes * minute / tick {
      before = copy shift
      shift.step()
      written = shift.journal.notes[before.journal.notes.size..]
      expected = if before.is_over() { [] } else { news(before, shift) }
      expect written.size == expected.size
      expect expected.all(line => written.any(note => note.text.starts_with(line)))
    }
  }
}
