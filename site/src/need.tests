import ./clock { at }
import ./scan { Place, Scan }

fn with_trips(minutes: [Int]) -> Ledger {
  var ledger = Ledger()
  for length in minutes {
    for (place, time) in [(Place.post, 0), (:dock, minute), (Place.rack, length * minute)] {
      ledger.record(Scan { card: 0, part: :motors, place, time })
    }
  }

  ledger
}

fn rush_at_nine() -> Plan {
  var plan = Plan.steady(:commuter)
  plan.hours[3] = :electric
  plan
}

test "cards cover the parts used during a trip, in whole bins, and the open bin" {
  expect cards_needed(48, 40 * minute, 8) == 5
  expect cards_needed(49, 40 * minute, 8) == 6
  expect cards_needed(0, 40 * minute, 8) == 1
}

test "the need rises an hour before a rush, and falls once its last bike is off the line" {
  times = [at(7, 59), at(8, 0), at(10, 4), at(10, 5)]
  expect times.map(now => need_for(:motors, Ledger(), rush_at_nine(), now).cards) == [3, 6, 6, 3]
}

test "it plans for the slowest of the last four trips, within two to three rounds" {
  histories: List<List<Int>> = [[], [25, 30], [30, 52, 35], [52, 30, 30, 30, 30], [95]]
  needs = histories.map(trips => need_for(:motors, with_trips(trips), rush_at_nine(), at(9, 0)))
  expect needs.map(need => need.planned_trip / minute) == [40, 40, 52, 40, 60]
  expect needs.map(need => need.cards) == [6, 6, 7, 6, 8]
  expect needs.map(need => need.average_trip()) == [none, 1650, 2340, 1800, 5700]
}

test "the train's load is the bins that the busiest coming mix empties in a round" {
  expect bins_per_round(rush_at_nine(), at(6, 0)).to_fixed(2) == "6.13"
  expect bins_per_round(rush_at_nine(), at(8, 0)).to_fixed(2) == "6.83"
  expect bins_per_round(Plan.steady(:fleet), at(6, 0)).to_fixed(2) == "9.85"
}
