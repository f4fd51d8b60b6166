// The bar along the top, which chooses a shift and runs its clock.
import icons { Icon }
import ../clock { shift_start, time_text }
import ../scenario { Scenario }
import ../session { Speed }

pub view Controls(on.help) {
  live has_begun = session.shift.now() > shift_start

  <header class="controls">
    <h1><Icon name={icons.forklift}/>"Cards, Bins and the Tugger"</h1>
    <div class="row">
      <select aria-label="Shift" value={session.scenario} on.change={session.ask_to_begin(value)}>
        for scenario in Scenario.all {
          <option value={scenario.name}>{scenario.title}</option>
        }
      </select>
      <button
        class="ghost icon"
        aria-label="Start over"
        data-tip="Start over"
        on.click={session.ask_to_begin(session.scenario)}
      >
        <Icon name={icons.rotate_ccw}/>
      </button>
      <button class="ghost" on.click={on.help()}><Icon name={icons.info}/>"How it works"</button>
    </div>
    <div class="row transport">
      <time>{time_text(session.shift.now())}</time>
      <button class="primary" disabled={session.shift.is_over()} on.click={session.play_or_pause()}>
        <Icon name={if session.is_playing { icons.pause } else { icons.play }}/>
        if session.is_playing { "Pause" } else if @has_begun { "Resume" } else { "Start" }
      </button>
      <button disabled={session.shift.is_over()} on.click={session.skip_round()}>
        "Skip 20 min"
      </button>
      <div class="segmented" role="group" aria-label="Speed">
        for speed in Speed.all {
          <button aria-pressed={speed == session.speed} on.click={session.set_speed(speed)}>
            {speed.label}
          </button>
        }
      </div>
    </div>
  </header>
}
