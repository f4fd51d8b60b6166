import ../clock { at, minute, tick }
import ../helpers { Move, crowded_dock, play, rush_at }
import ../scenario { Scenario }
import ../shift { Shift }

fn Point.distance_to(self, other: Point) -> F64 {
  ((@x - other.x) * (@x - other.x) + (@y - other.y) * (@y - other.y)).sqrt()
}

test "each card that hasn't left has one spot of its own, inside the picture" (moves: List<Move>) {
  var shift = Shift(Scenario.overstocked.setup(0))
  for move in moves { play(edit shift, move) }
  drawn = tokens(shift.true_floor(), 0.0)
  for id, card in shift.true_floor().deck.cards {
    expect drawn.count(token => token.id == id) == (if card.place == :retired { 0 } else { 1 })
  }

  for token in drawn {
    expect 0.0 < token.at.x < width and 0.0 < token.at.y < height
    expect drawn.count(other => other.at == token.at) == 1
  }
}

test "the tugger never jumps, and is beside each station when it serves it" {
  var shift = rush_at(at(6, 0))
  var last = vehicle_pose(shift.tugger(), 0, 0.0).at
  for _ in 0..25 * minute / tick {
    shift.step()
    tugger = shift.tugger()
    for lag in [7.5, 5.0, 2.5, 0.0] {
      now = vehicle_pose(tugger, 0, lag).at
      expect now.distance_to(last) < 15.0
      last = now
    }

    for part in Part.all.filter(part => arrival_at(part) == tugger.position) {
      expect last.distance_to(Point { x: station_x(Int(part)) + 50.0, y: aisle_top }) < 4.0
    }
  }
}

test "the runner never jumps, holds his bin all the way to its station, and walks home" {
  part = each(Part.wheels, :panniers, :crates)
  var shift = crowded_dock(at(7, 20))
  shift.add_card(part)
  play(edit shift, :wait(1))
  shift.send_runner(part)
  var last = runner_home
  for elapsed in tick..=9 * minute by tick {
    shift.step()
    floor = shift.true_floor()
    for lag in [7.5, 5.0, 2.5, 0.0] {
      now = runner_stride(floor, lag).at
      expect now.distance_to(last) < 10.0
      last = now
    }

    held = tokens(floor, 0.0).filter(token => token.card.place == :runner)
    expect held.size == Int(elapsed < 4 * minute)
    expect held.all(token => token.at.distance_to(last) < 25.0)
    expect (last == runner_home) == (elapsed >= 8 * minute)
    if elapsed == 4 * minute {
      expect last.distance_to(Point { x: station_x(Int(part)), y: doorstep_y }) < 1.0
    }
  }
}

test "his bin is drawn coming from the shelf or the dock, whichever he took it from" {
  (seconds, from_x) = each((0, shelf_x(:wheels)), (20, 622.0))
  var shift = rush_at(at(6, 11) + seconds)
  shift.send_runner(:wheels)
  shift.step()
  [held] = tokens(shift.true_floor(), 9.9).filter(token => token.card.place == :runner) else {
    panic("expected one bin")
  }

  expect (held.at.x - from_x).abs() < 1.0
}
