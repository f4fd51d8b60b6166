// The same shift run in other ways, alongside the supervisor's, to show how well she's doing.
import ./clock { whole_minutes }
import ./plan { Mix }
import ./scenario { Mishap, Setup }
import ./shift { Shift }
import ./tally { Tally }

pub data Outcome { stopped_minutes: Int, average_bins: F64 }

pub fn outcome_of(tally: Tally) -> Outcome {
  Outcome {
    stopped_minutes: whole_minutes(tally.stopped_seconds()),
    average_bins: tally.average_bins(),
  }
}

pub table Verdict | title: Str                           | detail: Str {
  better          | "You beat the console"               | "You did better than its advice on one count, and no worse on the other."
  level           | "Level with the console"             | "Its advice isn't perfect. Try adding cards a few at a time, so that they don't fill the train."
  safer           | "Steadier, but heavier"              | "You stopped less than the console would have, and paid for that in stock."
  leaner          | "Leaner, but it cost you"            | "You held less stock than the console would have, and paid for that in stops."
  heavier         | "The console would have done better" | "You stopped for no longer than the console, and lost on stock alone. Retire spare cards when it advises that."
  worse           | "The console would have done better" | "A new card takes up to half an hour to bring its first bin, so act as soon as you're warned."
}

// Stock is compared to a tenth of a bin, as it's shown. `round_to` would settle some ties
// otherwise.
fn as_shown(bins: F64) -> F64 { bins.to_fixed(1).to_float() else panic("not a number") }

pub fn judge(yours: Outcome, console: Outcome) -> Verdict {
  stops = yours.stopped_minutes - console.stopped_minutes
  stock = as_shown(yours.average_bins) - as_shown(console.average_bins)
  if stops == 0 and stock == 0.0 { return :level }
  if stops <= 0 and stock <= 0.0 { return :better }
  if stops == 0 { return :heavier }
  if stops < 0 { :safer } else if stock < 0.0 { :leaner } else { :worse }
}

// A shift in which nobody intervenes, and each part starts with this many more cards than hers.
pub data HandsOff { extra_cards: Int, shift: Shift }

pub type Rivals { pub readonly console: Shift, pub readonly hands_off: List<HandsOff> }

pub fn Rivals.new(setup: Setup) -> Rivals {
  var console = Shift(setup)
  console.set_automatic(true)
  hands_off = [-1, 0, 1, 2, 3, 4].map(spare_cards => HandsOff {
    extra_cards: spare_cards - setup.spare_cards,
    shift: Shift(Setup { ..copy setup, spare_cards }),
  })

  Rivals { console, hands_off }
}

// What would have come of doing nothing at all.
pub fn Rivals.untouched(self) -> Outcome {
  rival =
    @hands_off.first_where(it => it.extra_cards == 0) else panic("the setup has too many spares")
  outcome_of(rival.shift.tally)
}

pub fn Rivals.step(edit self) { @change_each((edit shift) => shift.step()) }

// They meet the same plan and the same trouble that she does.
pub fn Rivals.replan(edit self, index: Int, mix: Mix) {
  @change_each((edit shift) => shift.replan(index, mix))
}

pub fn Rivals.suffer(edit self, mishap: Mishap) {
  @change_each((edit shift) => shift.suffer(mishap))
}

fn Rivals.change_each(edit self, change: fn(edit Shift)) {
  change(edit @console)
  for edit rival in @hands_off { change(edit rival.shift) }
}
