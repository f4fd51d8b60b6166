// The production plan, which says what mix of bikes is built in each hour of the shift.
import ./clock { hour, minute, shift_hours, shift_start }
import ./product { Model, Part, parts_per_bike }

// The line starts one bike in each beat.
pub const beat = minute

// A mix is a run of ten bikes that repeats. Its models are spread out, to keep demand level.
pub table Mix | label: Str | run: Str {
  commuter    | "Commuter" | "cceccgccec"
  balanced    | "Balanced" | "cegcecegce"
  electric    | "Electric" | "eeceeeegee"
  fleet       | "Fleet"    | "gegcgegcge"
}

pub const run_length = 10

// The model of the line's nth bike, if it's started under this mix.
pub fn Mix.model(self, nth: Int) -> Model {
  match @run[nth.floor_mod(run_length)] {
    'c' => :city
    'e' => :electric
    else => :cargo
  }
}

pub fn Mix.bikes(self) -> List<Model> { List.filled_by(run_length, nth => @model(nth)) }

pub fn Mix.hourly_use(self, part: Part) -> Int {
  @bikes().sum(model => parts_per_bike(part, model)) * (hour / beat / run_length)
}

pub data Plan { hours: List<Mix> } where hours.size == shift_hours

// Which hour of the plan applies. The first and last also cover the time outside the shift.
pub fn hour_index(time: Int) -> Int { ((time - shift_start) / hour).clamp(0, shift_hours - 1) }

pub fn hour_start(index: Int) -> Int { shift_start + index * hour }

pub fn Plan.steady(mix: Mix) -> Plan { Plan { hours: List.filled(shift_hours, mix) } }

pub fn Plan.mix_at(self, time: Int) -> Mix { @hours[hour_index(time)] }

pub fn Plan.mixes_between(self, from: Int, to: Int) -> List<Mix> {
  require from <= to

  @hours[hour_index(from)..hour_index(to) + 1].list()
}
