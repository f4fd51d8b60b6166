// The two charts of how the shift is going.
import ../clock { minute, minutes_text, shift_end, shift_hours, shift_start, time_text }
import ../plan { hour_start }
import ../product { list_parts }
import ../rivals { Outcome, outcome_of }
import ../session
import ./plot { Scale, area_under, line_through, ticks }

const width = 560.0
const height = 280.0
const left = 40.0
const right = width - 24.0
const top = 26.0
const bottom = height - 40.0

fn across(marks: [Int]) -> Scale {
  Scale { most: F64(marks[marks.size - 1]), start: left, end: right }
}

fn upward(marks: [Int]) -> Scale {
  Scale { most: F64(marks[marks.size - 1]), start: bottom, end: top }
}

// The supervisor's result so far, among those of the other ways to run the same shift.
pub view Tradeoff() {
  yours = outcome_of(session.shift.tally)
  console = outcome_of(session.rivals.console.tally)
  curve = session.rivals.hands_off.map(rival => outcome_of(rival.shift.tally))
  all = curve + [yours, console]
  bin_marks = ticks(all.map(it => it.average_bins).max() else 0.0)
  minute_marks = ticks(max(10.0, F64(all.map(it => it.stopped_minutes).max() else 0)))
  (x, y) = (across(bin_marks), upward(minute_marks))

  <svg
    class="tradeoff"
    viewBox="0 0 {width} {height}"
    role="group"
    aria-label="Stopped minutes against stock"
  >
    <Grid marks={minute_marks} label="Minutes stopped"/>
    for bins in bin_marks {
      <text x={x.at(F64(bins))} y={bottom + 17.0}>"{bins}"</text>
    }
    <text x={(left + right) / 2.0} y={height - 5.0}>"Average bins on the floor"</text>
    <path class="curve" d="M{curve.map(it => spot(it, x, y)).join("L")}"/>
    for i, rival in session.rivals.hands_off key i {
      <Marker kind="fixed" label={extra_text(rival.extra_cards)} outcome={curve[i]} x={x} y={y}/>
    }
    <Marker kind="advised" label="Console" outcome={console} x={x} y={y}/>
    <Marker kind="yours" label="You" outcome={yours} x={x} y={y}/>
  </svg>
  <p class="legend">
    <span class="yours">"You"</span>
    <span class="advised">"Always following the console"</span>
    <span class="fixed">"Hands off, with more or fewer cards for each part"</span>
  </p>
}

fn extra_text(cards: Int) -> Text {
  if cards == 0 { "±0" } else if cards > 0 { "+{cards}" } else { "−{-cards}" }
}

fn spot(outcome: Outcome, x: Scale, y: Scale) -> Text {
  "{x.at(outcome.average_bins).to_fixed(1)} {y.at(F64(outcome.stopped_minutes)).to_fixed(1)}"
}

view Marker(kind: Literal, label: Str, outcome: Outcome, x: Scale, y: Scale) {
  tip = "{label}: {outcome.stopped_minutes} min stopped, {outcome.average_bins.to_fixed(1)} bins"

  <g
    class="marker {kind}"
    transform="translate({spot(outcome, x, y)})"
    role="img"
    aria-label={tip}
    tabindex="0"
    data-tip={tip}
  >
    <circle/>
    if kind == "fixed" { <text x="9" y="-9">{label}</text> }
  </g>
}

view Grid(marks: [Int], label: Str) {
  y = upward(marks)

  for mark in marks {
    <path class="rule" d="M{left} {y.at(F64(mark))}H{right}"/>
    <text class="mark" x={left - 8.0} y={y.at(F64(mark)) + 4.0}>"{mark}"</text>
  }
  <text class="axis" x="8" y="12">{label}</text>
}

fn minutes_in(time: Int) -> F64 { F64(time - shift_start) / F64(minute) }

pub view History() {
  tally = session.shift.tally
  advised = session.rivals.console.tally.stock
  bin_marks = ticks(F64((tally.stock + advised).max() else 0))
  (x, y) = (Scale { most: minutes_in(shift_end), start: left, end: right }, upward(bin_marks))

  <svg
    class="history"
    viewBox="0 0 {width} {height}"
    role="img"
    aria-label="Stock and stops through the shift"
  >
    <Grid marks={bin_marks} label="Bins on the floor"/>
    for index in 0..=shift_hours {
      <text x={x.at(minutes_in(hour_start(index)))} y={bottom + 17.0}>
        {time_text(hour_start(index))}
      </text>
    }
    if tally.stock.size == 1 {
      <text x={(left + right) / 2.0} y={height / 2.0}>"This is drawn as the shift goes on."</text>
    }
    <path class="stock-area" d={area_under(tally.stock, x, y)}/>
    <path class="stock advised" d={line_through(advised, x, y)}/>
    <path class="stock yours" d={line_through(tally.stock, x, y)}/>
    for stop in tally.stops key stop.from {
      from = x.at(minutes_in(stop.from))
      <rect
        class="stop"
        x={from}
        y={top}
        width={x.at(minutes_in(stop.from + stop.seconds)) - from}
        height={bottom - top}
        data-tip="{time_text(stop.seen_at())}: {minutes_text(stop.seconds)} for {list_parts(stop.parts)}"
      />
    }
  </svg>
  <p class="legend">
    <span class="yours">"Your stock"</span>
    <span class="advised">"Always following the console"</span>
    <span class="stopped">"Your line stopped"</span>
  </p>
}
