// The plan for the shift, hour by hour, with the time now and the stops so far marked on it.
import ../clock { hour, shift_end, shift_start, time_text }
import ../plan { Mix, hour_start }
import ../product { Model }
import ../session

fn percent_of_shift(seconds: Int) -> F64 { 100.0 * F64(seconds) / F64(shift_end - shift_start) }

pub view Schedule() {
  <section class="schedule" aria-label="Production plan">
    <div class="hours">
      for index, mix in session.shift.plan().hours key index { <Hour index={index} mix={mix}/> }
    </div>
    <div class="progress" aria-hidden="true">
      <div
        class="elapsed"
        style.width="{percent_of_shift(session.shift.now() - shift_start)}%"
      ></div>
      for stop in session.shift.tally.stops key stop.from {
        <div
          class="stop"
          style.left="{percent_of_shift(stop.from - shift_start)}%"
          style.width="{percent_of_shift(stop.seconds)}%"
        ></div>
      }
    </div>
  </section>
}

view Hour(index: Int, mix: Mix) {
  live start = hour_start(index)
  live is_past = session.shift.now() >= @start + hour

  <div
    class="hour"
    class.past={@is_past}
    class.current={session.shift.now() >= @start and not @is_past}
  >
    <span>{time_text(@start)}</span>
    <select
      aria-label="Mix at {time_text(@start)}"
      disabled={@is_past}
      value={mix}
      on.change={session.replan(index, value)}
    >
      for choice in Mix.all { <option value={choice.name}>{choice.label}</option> }
    </select>
    <div class="shares" role="img" aria-label={describe(mix)} tabindex="0" data-tip={describe(mix)}>
      for model in Model.all {
        for _ in 0..share(mix, model) { <i class="model-{model.name}"></i> }
      }
    </div>
  </div>
}

fn share(mix: Mix, model: Model) -> Int { mix.bikes().count(bike => bike == model) }

fn describe(mix: Mix) -> Text {
  "In every ten bikes: {Model.all.map(model => "{share(mix, model)} {model.name}").join(", ")}"
}
