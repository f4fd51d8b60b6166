import ./clock { at, tick, time_text, whole_minutes }
import ./helpers { DozenMoves, Move, crowded_dock, play, run_until, rush_at }
import ./plan { Plan }
import ./scenario { Scenario, Setup }
import ./shift { Shift }
import ./tugger { Carts }
import ./wording { notices }

fn advised_runs(shift: Shift) -> List<Advice> {
  shift.advice().filter(advice => advice is :run_from_dock(_, _, _))
}

test "a run is advised from exactly twenty minutes before the stop, ahead of the other advice" {
  var shift = crowded_dock(at(7, 18) - tick)
  expect advised_runs(shift).is_empty()
  shift.step()
  expect advised_runs(shift).size == 1

  run_until(edit shift, at(7, 20))
  [first, second, ..] = notices(shift) else panic("too little advice")
  expect (first.title, first.button) == ("Send the runner with P12", some("Send P12"))
  expect first.reason == "Its panniers would save 7 min of stopped time."
  expect second.advice == :hitch_cart
}

fn restart_time(take shift: Shift) -> Text {
  while shift.line().is_stopped() { shift.step() }
  time_text(shift.now())
}

test "a run that only puts a stop off isn't advised, though she can still send him" {
  var shift = Shift(Scenario.fleet.setup(0))
  run_until(edit shift, at(8, 40))
  expect shift.line().starved() == [:crates] and shift.dispatch_for(:crates) == :from_dock(20)
  expect advised_runs(shift).is_empty()

  var sent = copy shift
  sent.send_runner(:crates)
  expect [shift, sent].map(it => whole_minutes(it.forecast().stopped_seconds)) == [38, 38]
  expect [shift, sent].map(it => restart_time(it)) == ["08:46", "08:44"]
}

test "a run from the shelves is her call alone, though it would end a stop five minutes sooner" {
  shift = rush_at(at(8, 31))
  expect shift.line().starved() == [:motors] and shift.dispatch_for(:motors) == :from_shelves(6)
  expect advised_runs(shift).is_empty()

  var sent = copy shift, followed = copy shift, automatic = copy shift
  sent.send_runner(:motors)
  expect sent.true_floor().deck.queue(:runner) == [6]
  expect [shift, sent].map(it => restart_time(it)) == ["08:40", "08:35"]

  // Advice whose bin has left the dock doesn't turn into a run from the shelves.
  followed.follow(:run_from_dock(:motors, 6, 300))
  expect followed == shift
  automatic.set_automatic(true)
  automatic.step()
  expect automatic.runner().runs_used == 0
}

// Each run from the dock that could be sent for the next stop, with what it saves. This really
// sends him.
fn runs_to_weigh(shift: Shift) -> List<(Advice, Int)> {
  before = shift.forecast()
  times = before.outlooks.filter_map(outlook => outlook.starves_at)
  stop = times.min() else return []
  if stop > shift.now() + 20 * minute { return [] }

  var runs = List<(Advice, Int)>()
  for part in Part.all.filter(part => before.outlooks[Int(part)].starves_at == stop) {
    var sent = copy shift
    sent.send_runner(part)
    if sent == shift or shift.true_floor().deck.queue_of(part, :dock).is_empty() { continue }
    saved = before.stopped_seconds - sent.forecast().stopped_seconds
    runs.push((:run_from_dock(part, sent.true_floor().deck.queue(:runner)[0], saved), saved))
  }

  runs
}

fn expect_best_run(shift: Shift) {
  runs = runs_to_weigh(shift).filter(((_, saved)) => saved > 0)
  best = runs.first_where(((_, saved)) => runs.all(((_, other)) => saved >= other))
  expect advised_runs(shift) == [best?.0].filter_map(it => it)
  if best is some((advice, _)) { expect shift.advice()[0] == advice }
}

test "whatever is done, the run that's advised is the first of those that save the most" (
  scenario: Scenario,
  moves: DozenMoves,
) {
  var shift = Shift(Setup { ..scenario.setup(moves.size), spare_cards: 0, carts: 2 })
  for move in [Move.wait(40)] + moves {
    play(edit shift, move)
    expect_best_run(shift)
  }
}

// A shift with too short a train, which has been left alone until the given time.
fn overloaded(spare_cards: Int, carts: Carts, time: Int) -> Shift {
  var shift = Shift(Setup { plan: Plan.steady(:balanced), spare_cards, carts })
  run_until(edit shift, time)
  shift
}

test "of two runs, the one that saves more seconds is advised, and a tie goes to the earlier station" {
  (time, savings, winner) = each((at(7, 21), [660, 660], 0), (at(7, 42), [470, 480], 1))
  shift = overloaded(1, 3, time)
  runs = runs_to_weigh(shift)
  expect runs.map(((_, saved)) => saved) == savings
  expect advised_runs(shift) == [runs[winner].0]
}

test "a run that saves ten seconds is advised, as saving a minute" {
  shift = overloaded(0, 3, at(7, 9))
  expect shift.advice()[0] is :run_from_dock(_, _, 10)
  expect notices(shift)[0].reason.contains("would save 1 min")
}

test "following the advice for her, the console sends him before its other orders" {
  var shift = crowded_dock(at(7, 20))
  shift.add_card(:crates)
  known = shift.journal.notes.size
  shift.set_automatic(true)
  shift.step()
  [first, second, ..] = shift.journal.notes[known..] else panic("too few orders")
  expect first.text == "The runner sets off with P12." and second.text.contains("is marked")
}
