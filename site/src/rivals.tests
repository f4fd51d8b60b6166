import ./clock { minute, tick, time_text }
import ./helpers { DozenMoves, play }
import ./plan { Plan, hour_index }
import ./scenario { Scenario }

fn finished(scenario: Scenario) -> Rivals {
  var rivals = Rivals(scenario.setup(7))
  while not rivals.console.is_over() { rivals.step() }
  rivals
}

test "more cards trade stock for stops, and the console's advice beats every fixed count" {
  rivals = finished(each(Scenario.rush, :fleet, :butterfingers, :overstocked, :surprise))
  console = outcome_of(rivals.console.tally)
  curve = rivals.hands_off.map(rival => outcome_of(rival.shift.tally))
  for i in 1..curve.size {
    expect curve[i].average_bins > curve[i - 1].average_bins
    expect curve[i].stopped_minutes <= curve[i - 1].stopped_minutes
  }

  for fixed in curve {
    expect console.stopped_minutes < fixed.stopped_minutes
      or console.average_bins < fixed.average_bins
  }
}

test "the console sends the runner when it's advised, and the hands-off rivals never do" {
  (scenario, runs, stopped, bins, untouched) = each(
    (Scenario.rush, "P12 at 07:16, B24 at 10:21", 0, "15.0", 158),
    (Scenario.fleet, "P15 at 07:17, C30 at 09:58, C32 at 10:06", 0, "16.5", 150),
    (Scenario.butterfingers, "M22 at 06:24, M24 at 08:04, M22 at 09:25", 2, "13.3", 124),
    (Scenario.overstocked, "C37 at 08:17, P29 at 11:20", 0, "15.0", 0),
  )
  rivals = finished(scenario)
  sendings = rivals.console.journal.notes.filter_map(note => {
    card = try note.text.strip_prefix("The runner sets off with ")?.strip_suffix(".")
    "{card} at {time_text(note.time)}"
  })

  console = outcome_of(rivals.console.tally)
  expect sendings.join(", ") == runs
  expect (console.stopped_minutes, console.average_bins.to_fixed(1)) == (stopped, bins)
  expect rivals.untouched().stopped_minutes == untouched
  expect rivals.hands_off.all(rival => rival.shift.runner().runs_used == 0)
}

test "a result is judged on both counts" {
  console = Outcome { stopped_minutes: 10, average_bins: 15.0 }
  verdicts = [5, 10, 20].map(stopped_minutes => {
    [14.0, 15.04, 16.0]
      .map(average_bins => judge(Outcome { stopped_minutes, average_bins }, console).name)
      .join(" ")
  })

  expect verdicts == ["better better safer", "better level heavier", "leaner worse worse"]
}

// These are few, so that ties come up often.
type Score = Int where 0 <= it <= 3

fn scored(stops: Score, stock: Score) -> Outcome {
  Outcome { stopped_minutes: stops, average_bins: 15.0 + F64(stock) / 10.0 }
}

test "a tip is about warnings only if she stopped for longer, and about spares if only stock lost" (
  your_stops: Score,
  your_stock: Score,
  its_stops: Score,
  its_stock: Score,
) {
  verdict = judge(scored(your_stops, your_stock), scored(its_stops, its_stock))
  lost_on_stops = your_stops > its_stops and your_stock >= its_stock
  lost_on_stock_alone = your_stops == its_stops and your_stock > its_stock
  expect verdict.detail.contains("warned") == lost_on_stops
  expect verdict.detail.contains("spare cards") == lost_on_stock_alone
  expect (verdict.title == "The console would have done better")
    == (lost_on_stops or lost_on_stock_alone)
}

test "a rival gets no more cards than its racks have room for" {
  rivals = Rivals(Setup { plan: Plan.steady(:fleet) })
  batteries = rivals.hands_off.map(rival => {
    rival.shift.true_floor().deck.cards.count(card => card.part == :batteries)
  })

  expect batteries == [6, 7, 8, 9, 10, 10]
}

test "every rival has just the shift that she would have had, with its cards and her trouble" (
  scenario: Scenario,
  moves: DozenMoves,
) {
  setup = scenario.setup(moves.size)
  var rivals = Rivals(setup)
  var alone = [setup.spare_cards, -1, 0, 1, 2, 3, 4].map(spare_cards => {
    Shift(Setup { ..copy setup, spare_cards })
  })

  alone[0].set_automatic(true)
  for move in moves {
    match move {
      :wait(minutes) => for _ in 0..minutes * minute / tick { rivals.step() }
      :replan(mix) => rivals.replan(hour_index(rivals.console.now()), mix)
      :drop(part) => rivals.suffer(:drop_card(part))
      :hold(minutes) => rivals.suffer(:hold_tugger(minutes))
      :sweep => rivals.suffer(:sweep)
      else => continue
    }

    for edit shift in alone { play(edit shift, move) }
  }

  expect [rivals.console] + rivals.hands_off.map(rival => rival.shift) == alone
}

test "stock is judged by the figures that the report shows, even halfway between two tenths" {
  // A shift has 2,880 ticks, so its average can be exactly 15.35 bins.
  yours = Outcome { stopped_minutes: 10, average_bins: 44_208.0 / 2880.0 }
  expect yours.average_bins.to_fixed(1) == "15.3"
  expect judge(yours, Outcome { stopped_minutes: 10, average_bins: 15.3 }) == :level
  expect judge(yours, Outcome { stopped_minutes: 10, average_bins: 15.4 }) == :better
}
