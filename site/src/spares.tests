import ./advice { Advice }
import ./clock { at, minute }
import ./helpers { FewMoves, Minutes, Move, play, run_until }
import ./product { Part }
import ./scenario { Scenario, Setup }
import ./shift { Shift }
import ./tugger { Carts }

// The stopped seconds that each further press of the tile's − adds, down to the part's need.
fn costs_of_retiring(shift: Shift, part: Part) -> List<Int> {
  before = shift.forecast().stopped_seconds
  var trial = copy shift, costs = List<Int>()
  while trial.ledger.circulating(part, trial.now()).size > trial.need_for(part).cards {
    trial.retire_card(part)
    costs.push(trial.forecast().stopped_seconds - before)
  }

  costs
}

fn most_that_can_go(costs: [Int]) -> Int {
  costs.find_last_where(cost => cost <= 0).map(at => at + 1) else 0
}

// Just in case, twenty minutes after the aisle was blocked.
fn after_blocking(time: Int) -> Shift {
  var shift = Shift(Scenario.overstocked.setup(0))
  run_until(edit shift, time)
  shift.suffer(:hold_tugger(15))
  run_until(edit shift, time + 20 * minute)
  shift
}

test "after a blocked aisle, the Motors cards that would add stopped time are held back" {
  (time, costs, count) = each((at(12, 20), [50, 590], 0), (at(12, 40), [0, 170], 1))
  shift = after_blocking(time)
  expect costs_of_retiring(shift, :motors) == costs
  expect shift.advice().has(:retire(:motors, count, costs.size))
}

// A shift with two spare cards of each part, which have been bunched up by a blocked aisle.
data Trouble { scenario: Scenario, carts: Carts, hold: Minutes, moves: FewMoves }

fn Trouble.shift(self) -> Shift {
  var shift = Shift(Setup { ..@scenario.setup(@hold), spare_cards: 2, carts: @carts })
  for move in [Move.hold(@hold), :wait(@hold)] + @moves { play(edit shift, move) }
  shift
}

test "whatever is done, it advises retiring the most spare cards that add no stopped time" (
  trouble: Trouble,
) {
  shift = trouble.shift()
  expect shift.advice().filter(advice => advice is :retire(_, _, _))
    == Part.all.filter_map(part => {
      costs = costs_of_retiring(shift, part)
      if costs.is_empty() { none } else { Advice.retire(part, most_that_can_go(costs), costs.size) }
    })
}

test "following the advice for her, it weighs each part's spares after the orders before them" (
  trouble: Trouble,
) {
  var automatic = trouble.shift()
  var by_hand = copy automatic
  for advice in automatic.advice() {
    if advice is :retire(part, _, _) {
      for _ in 0..most_that_can_go(costs_of_retiring(by_hand, part)) { by_hand.retire_card(part) }
    } else if by_hand.advice().has(advice) {
      by_hand.follow(advice)
    }
  }

  by_hand.step()
  automatic.set_automatic(true)
  automatic.step()
  expect automatic.true_floor() == by_hand.true_floor()
}

test "giving up an overdue card leaves the forecast as it was" (trouble: Trouble) {
  shift = trouble.shift()
  for entry in shift.ledger.suspects(shift.now()) {
    var given_up = copy shift
    given_up.write_off(entry.last.card)
    expect given_up.forecast() == shift.forecast()
  }
}
