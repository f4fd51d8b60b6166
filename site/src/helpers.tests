import ./clock { minute }
import ./plan { Mix, hour_index }
import ./product { Part }
import ./shift { Shift }
import ./tugger { Carts }

pub fn run_until(edit shift: Shift, time: Int) {
  while shift.now() < time and not shift.is_over() { shift.step() }
}

// Anything that the supervisor or the floor can do.
pub type Move =
  | wait(minutes: Minutes)
  | add(Part)
  | retire(Part)
  | follow_advice
  | carts(Carts)
  | replan(Mix)
  | drop(Part)
  | hold(minutes: Minutes)
  | sweep

pub type Minutes = Int where 1 <= it <= 45

pub fn play(edit shift: Shift, move: Move) {
  match move {
    :wait(minutes) => run_until(edit shift, shift.now() + minutes * minute)
    :add(part) => shift.add_card(part)
    :retire(part) => shift.retire_card(part)
    :follow_advice => for advice in shift.advice() { shift.follow(advice) }
    :carts(carts) => shift.set_carts(carts)
    :replan(mix) => shift.replan(hour_index(shift.now()), mix)
    :drop(part) => shift.suffer(:drop_card(part))
    :hold(minutes) => shift.suffer(:hold_tugger(minutes))
    :sweep => shift.suffer(:sweep)
  }
}
