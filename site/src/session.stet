// The page's state: the shift that's being played, and the clock that drives it.
import widgets/dialog
import ./advice { Advice }
import ./clock { tick }
import ./plan { Mix }
import ./product { Part }
import ./rivals { Rivals }
import ./scenario { Mishap, Scenario }
import ./shift { Shift }
import ./tugger { Carts, round }

// The rate is in the factory's seconds for each real one.
pub table Speed | label: Str | rate: F64 {
  slow          | "Slow"     | 40.0
  normal        | "Normal"   | 120.0
  fast          | "Fast"     | 480.0
}

pub var scenario = Scenario.rush
pub var shift = Shift(Scenario.rush.setup(0))
pub var rivals = Rivals(Scenario.rush.setup(0))
var opening = Shift(Scenario.rush.setup(0))
pub var is_playing = false
pub var speed = Speed.normal

// How many of the factory's seconds the picture is behind the simulation. It's less than a tick.
pub var lag = 0.0

pub live forecast = @shift.forecast()

pub action ask_to_begin(chosen: Scenario) {
  skip if running

  if is_under_way() {
    pause()
    is_agreed = await dialog.confirm(
      "Abandon this shift?",
      detail: "It isn't saved, so you can't come back to it.",
      accept: "Abandon it",
      decline: "Keep it",
      is_destructive: true,
    )
    if not is_agreed { return }
  }

  begin(chosen)
}

pub fn begin(chosen: Scenario) {
  pause()
  @scenario = chosen
  setup = chosen.setup(Random.below(1_000_000))
  @shift = Shift(setup)
  @opening = @shift
  @rivals = Rivals(setup)
}

// Whether she has done anything in this shift, and hasn't yet seen it through.
pub fn is_under_way() -> Bool { @shift != @opening and not @shift.is_over() }

pub fn play_or_pause() {
  if @is_playing { pause() } else { @is_playing = not @shift.is_over() }
}

pub fn pause() {
  @is_playing = false
  @lag = 0.0
}

pub fn set_speed(chosen: Speed) { @speed = chosen }

pub fn skip_round() {
  for _ in 0..round / tick { step() }
}

pub fn add_card(part: Part) { @shift.add_card(part) }

pub fn retire_card(part: Part) { @shift.retire_card(part) }

pub fn send_runner(part: Part) { @shift.send_runner(part) }

pub fn set_carts(carts: Carts) { @shift.set_carts(carts) }

pub fn follow(advice: Advice) { @shift.follow(advice) }

pub fn set_automatic(is_automatic: Bool) { @shift.set_automatic(is_automatic) }

pub fn replan(index: Int, mix: Mix) {
  @shift.replan(index, mix)
  @rivals.replan(index, mix)
}

pub fn cause(mishap: Mishap) {
  @shift.suffer(mishap)
  @rivals.suffer(mishap)
}

fn step() {
  @shift.step()
  @rivals.step()
  if @shift.is_over() { pause() }
}

task run_clock {
  run while @is_playing

  var last_frame = await Window.next_frame()
  loop {
    now = await Window.next_frame()

    // A hidden tab gets no frames, so a long gap counts as a short one.
    @lag -= min(now - last_frame, 250.0) / 1000.0 * @speed.rate
    last_frame = now
    while @lag < 0.0 {
      @lag += F64(tick)
      step()
    }
  }
}
