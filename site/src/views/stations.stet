// A tile for each part: the cards that it has and needs, and how its stock is expected to go.
import icons { Icon }
import ../advice { card_to_retire, room_for }
import ../clock { minute, minutes_text, time_text }
import ../dispatch { Dispatch }
import ../forecast { Outlook, horizon }
import ../need { Need }
import ../product { Part }
import ../scan { card_name }
import ../session
import ./plot { Scale, area_under, line_through }

pub view Stations() {
  <div class="stations">
    for outlook in session.forecast.outlooks key outlook.part { <Tile outlook={outlook}/> }
  </div>
}

view Tile(outlook: Outlook) {
  live part = outlook.part
  live need = session.shift.need_for(@part)

  <section class="panel tile part-{@part.name}" aria-label={@part.label}>
    <header><h2>{@part.label}</h2><Stepper part={@part}/></header>
    <CardCount part={@part} need={@need}/>
    <Prospects outlook={outlook} now={session.shift.now()}/>
    <dl>
      <div><dt>"On hand"</dt><dd>{outlook.on_hand[0]}</dd></div>
      <div
        tabindex="0"
        data-tip="The average of the last four ordinary trips, from emptied to back on the rack"
      >
        <dt>"Round trip"</dt>
        <dd>{@need.average_trip().map(minutes_text) else "–"}</dd>
      </div>
      <div>
        <dt>"Starved"</dt><dd>{minutes_text(session.shift.tally.starved_seconds(@part))}</dd>
      </div>
    </dl>
    <RunnerButton part={@part}/>
  </section>
}

view Stepper(part: Part) {
  live can_add = room_for(part, session.shift.ledger) > 0
  live can_retire = card_to_retire(part, session.shift.ledger, session.shift.now()) is not none

  // A button that's off can still take the focus, to say why. The shift refuses its order.
  <div class="stepper">
    <button
      class="icon small"
      aria-label="Retire a {part.label} card"
      data-tip={if @can_retire { "Retire a card" } else { "A part keeps its last card" }}
      disabled={session.shift.is_over()}
      aria-disabled={not @can_retire}
      on.click={session.retire_card(part)}
    >
      <Icon name={icons.minus}/>
    </button>
    <button
      class="icon small"
      aria-label="Add a {part.label} card"
      data-tip={if @can_add { "Add a card" } else { "The rack has no room for more" }}
      disabled={session.shift.is_over()}
      aria-disabled={not @can_add}
      on.click={session.add_card(part)}
    >
      <Icon name={icons.plus}/>
    </button>
  </div>
}

view RunnerButton(part: Part) {
  live dispatch = session.shift.dispatch_for(part)

  <div class="runner">
    <button
      class="small"
      aria-label="Send the runner for {part.label}"
      aria-describedby="dispatch-{part.name}"
      aria-disabled={not @dispatch.is_ready()}
      on.click={session.send_runner(part)}
    >
      <Icon name={icons.footprints}/>"Send the runner"
    </button>
    <small id="dispatch-{part.name}">{describe(@dispatch, part)}</small>
  </div>
}

fn describe(dispatch: Dispatch, part: Part) -> Text {
  match dispatch {
    :from_dock(card) => "He'd take {card_name(card, part)}"
    :from_shelves(card) => "He'd take {card_name(card, part)} from the shelves"
    :shift_over => "The shift is over"
    :no_run_left => "No run is left"
    :out(until) => "He's out until {time_text(until)}"
    :no_bin_or_card => "No bin to take, no card to fill"
  }
}

view CardCount(part: Part, need: Need) {
  live circulating = session.shift.ledger.circulating(part, session.shift.now()).size
  live overdue = session.shift.ledger.overdue_count(part, session.shift.now())

  <p class="count">
    <span><b>{@circulating}</b>" circulating"</span>
    <span class.short={@circulating < need.cards}>"needs "<b>{need.cards}</b></span>
  </p>
  <div class="pips" aria-hidden="true">
    for n in 0..@circulating {
      <i class={if n < need.cards { "held" } else { "spare" }}></i>
    }
    for _ in 0..@overdue { <i class="overdue">"?"</i> }
    for _ in 0..max(0, need.cards - @circulating - @overdue) { <i class="wanted"></i> }
  </div>
  <p class="sum" tabindex="0" data-tip={explain(part, need)}>
    "{need.hourly_use}/h × {minutes_text(need.planned_trip)} ÷ {part.bin_size} a bin + 1"
  </p>
}

fn explain(part: Part, need: Need) -> Text {
  "The {need.busiest.label} mix uses {need.hourly_use} an hour, and a card can be away for "
    + "{minutes_text(need.planned_trip)}. That's {(need.cards - 1).with_noun("bin", "bins")} of "
    + "{part.bin_size}, rounded up, besides the one that's open."
}

// The parts that are expected at the station over the time that the forecast covers.
view Prospects(outlook: Outlook, now: Int) {
  x = Scale { most: F64(horizon / minute), start: 0.0, end: 180.0 }
  y = Scale { most: F64(max(1, outlook.on_hand.max() else 0)), start: 36.0, end: 2.0 }

  <svg viewBox="0 0 180 37" preserveAspectRatio="none" aria-hidden="true">
    <path class="area" d={area_under(outlook.on_hand, x, y)}/>
    <path class="line" d={line_through(outlook.on_hand, x, y)}/>
    if outlook.starves_at is some(time) {
      <path class="starving" d="M{x.at(F64(time - now) / F64(minute)).to_fixed(1)} 0V37"/>
    }
  </svg>
  match outlook.starves_at {
    none => <p class="verdict">"Supplied for {minutes_text(horizon)}"</p>
    some(time) if time <= now => <p class="verdict danger">"Starved now"</p>
    some(time) => <p class="verdict danger">"Will starve at {time_text(time)}"</p>
  }
}
