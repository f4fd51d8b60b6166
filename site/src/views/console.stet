// The panel beside the floor: the score, the forecast and the advice.
import icons { Icon }
import ../clock { countdown_text, minutes_text, shift_start, time_text, whole_minutes }
import ../forecast { first_to_starve, horizon }
import ../product { list_parts }
import ../session
import ../tugger { Carts }
import ../wording { Notice, notices }
import ./report { Report }

pub view ConsolePanel() {
  <aside class="panel console" aria-label="Console">
    <Score/>
    if session.shift.is_over() {
      <Ending/>
    } else {
      <Headline/>
      <AdviceList/>
    }
    <Logbook/>
    <footer>
      <RunnerStatus/>
      <TrainLoad/>
      <label>
        <input
          type="checkbox"
          role="switch"
          checked={session.shift.is_automatic}
          on.change={session.set_automatic(checked)}
        />
        "Follow the advice for me"
      </label>
    </footer>
  </aside>
}

view Score() {
  tally = session.shift.tally

  <dl class="score">
    <div>
      <dt>"Line stopped"</dt>
      <dd class.danger={tally.stopped_seconds() > 0}>
        <b>{whole_minutes(tally.stopped_seconds())}</b>" min"
      </dd>
    </div>
    <div>
      <dt>"Average stock on the floor"</dt>
      <dd>
        <b>{tally.average_bins().to_fixed(1)}</b>
        " bins, {session.shift.ledger.bins_on_floor()} now"
      </dd>
    </div>
  </dl>
}

view Headline() {
  starved = session.shift.line().starved()
  proviso = if session.shift.tugger().is_held { ", if the aisle clears now" } else { "" }

  if not starved.is_empty() {
    <p class="headline stopped">
      <Icon name={icons.octagon_alert}/>
      "The line is stopped for {list_parts(starved)}"
    </p>
    <Standstill proviso={proviso}/>
  } else if first_to_starve(session.forecast.outlooks) is some((part, time)) {
    <p class="headline warned">
      <Icon name={icons.triangle_alert}/>
      "{part.label} will starve at {time_text(time)}, {countdown_text(session.shift.now(), time)}"
      {proviso}
    </p>
    <Standstill/>
  } else {
    <p class="headline">
      <Icon name={icons.circle_check}/>
      "Every station is supplied for {minutes_text(horizon)}{proviso}"
    </p>
  }
}

view Standstill(proviso: Str = "") {
  <p class="standstill">
    "The line is expected to stand still for {whole_minutes(session.forecast.stopped_seconds)} "
    "of the next {whole_minutes(horizon)} minutes{proviso}."
  </p>
}

view AdviceList() {
  live advice = notices(session.shift)

  <div class="advice" tabindex="0">
    if session.shift.now() == shift_start { <Briefing/> }
    <ul aria-label="Advice">
      for notice in @advice { <AdviceRow notice={notice}/> }
    </ul>
    if @advice.is_empty() and session.shift.now() > shift_start {
      <p class="muted calm">
        "Nothing to advise. Each part has the cards that it needs, and none of them is overdue."
      </p>
    }
  </div>
}

view Briefing() {
  <div class="briefing">
    <h2>{session.scenario.title}</h2>
    <p>{session.scenario.briefing}</p>
    <p class="muted">
      "Each empty bin sends its card off with the tugger, to fetch one refill. Too few cards stop "
      "the line, and too many pile up stock. Keep stops and stock low until 14:00."
    </p>
  </div>
}

// The report opens by itself, since this appears as the shift ends.
view Ending() {
  var shows_report = true

  <div class="advice briefing">
    <h2>"The shift is over"</h2>
    <button on.click={@shows_report = true}>"See the report"</button>
  </div>
  if @shows_report { <Report on.close={@shows_report = false}/> }
}

view AdviceRow(notice: Notice) {
  <li class="part-{notice.part?.name else "none"}" class.missing={notice.is_about_loss}>
    <div><strong>{notice.title}</strong><small>{notice.reason}</small></div>
    if notice.button is some(label) {
      <button class="small" on.click={session.follow(notice.advice)}>{label}</button>
    }
  </li>
}

view Logbook() {
  notes = session.shift.journal.notes

  if not notes.is_empty() {
    <ol class="logbook" aria-label="Log" tabindex="0">
      for i, note in reverse notes key i {
        <li class="tone-{note.tone.name}"><span>{time_text(note.time)}</span>{note.text}</li>
      }
    </ol>
  }
}

view RunnerStatus() {
  runner = session.shift.runner()

  <div class="runs">
    <strong>"Runner: {runner.runs_left().with_noun("run", "runs")} left"</strong>
    <small>
      match runner.out_until(session.shift.now()) {
        some(time) => "Out, and back at {time_text(time)}"
        none => "At the dock"
      }
    </small>
  </div>
}

view TrainLoad() {
  live tugger = session.shift.tugger()
  live aboard = session.shift.ledger.count_in(:train, session.shift.now())

  <div class="train">
    <div>
      <strong>"Train: {@aboard} of {@tugger.capacity()} bins aboard"</strong>
      <small>
        if @tugger.carts != @tugger.carts_hitched {
          "{@tugger.carts} carts from its next round"
        } else if @tugger.is_held {
          "Held up in the aisle"
        } else if @tugger.left_behind > 0 {
          "It set off full, and left {@tugger.left_behind} behind"
        } else {
          "{@tugger.carts} carts, every 20 min"
        }
      </small>
    </div>
    <CartButton label="Remove a cart" carts={Carts.of(@tugger.carts - 1)}>
      <Icon name={icons.minus}/>
    </CartButton>
    <CartButton label="Add a cart" carts={Carts.of(@tugger.carts + 1)}>
      <Icon name={icons.plus}/>
    </CartButton>
  </div>
}

view CartButton(label: Str, carts: Carts?, children: view()) {
  <button
    class="icon small"
    aria-label={label}
    data-tip={label}
    disabled={carts is none or session.shift.is_over()}
    on.click={if carts is some(count) { session.set_carts(count) }}
  >
    children()
  </button>
}
