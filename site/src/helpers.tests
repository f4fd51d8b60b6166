import ./clock { at, minute }
import ./plan { Mix, hour_index }
import ./product { Part }
import ./scenario { Scenario }
import ./shift { Shift }
import ./tugger { Carts }

pub fn run_until(edit shift: Shift, time: Int) {
  while shift.now() < time and not shift.is_over() { shift.step() }
}

// The electric rush, left alone. At 06:11 the dock is empty, and the driver hands in six cards.
pub fn rush_at(time: Int) -> Shift {
  var shift = Shift(Scenario.rush.setup(0))
  run_until(edit shift, time)
  shift
}

// The electric rush, with so many new bins that the train leaves P12 and P16 behind at 07:15.
pub fn crowded_dock(time: Int) -> Shift {
  var shift = rush_at(at(6, 40))
  shift.follow(:replace(13))
  run_until(edit shift, at(7, 0))
  shift.follow(:add(:motors, 3, 3))
  shift.follow(:add(:batteries, 2, 2))
  run_until(edit shift, time)
  shift
}

// Anything that the supervisor or the floor can do.
pub type Move =
  | wait(minutes: Minutes)
  | add(Part)
  | retire(Part)
  | send(Part)
  | follow_advice
  | carts(Carts)
  | replan(Mix)
  | drop(Part)
  | hold(minutes: Minutes)
  | sweep

pub type Minutes = Int where 1 <= it <= 45

// Tests that do a lot of work for each move draw only this many.
pub type FewMoves = List<Move> where it.size <= 4
pub type DozenMoves = List<Move> where it.size <= 12

pub fn play(edit shift: Shift, move: Move) {
  match move {
    :wait(minutes) => run_until(edit shift, shift.now() + minutes * minute)
    :add(part) => shift.add_card(part)
    :retire(part) => shift.retire_card(part)
    :send(part) => shift.send_runner(part)
    :follow_advice => for advice in shift.advice() { shift.follow(advice) }
    :carts(carts) => shift.set_carts(carts)
    :replan(mix) => shift.replan(hour_index(shift.now()), mix)
    :drop(part) => shift.suffer(:drop_card(part))
    :hold(minutes) => shift.suffer(:hold_tugger(minutes))
    :sweep => shift.suffer(:sweep)
  }
}
