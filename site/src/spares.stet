// How many of a part's spare cards can go. A need supposes that cards are spread evenly round the
// loop, which they may not be, so the console tries retiring them in its forecast.
import ./advice { Advice, Surplus, card_to_retire }
import ./forecast { Readings, predict }
import ./ledger { Ledger }
import ./product { Part }

pub fn weigh(surplus: Surplus, ledger: Ledger, readings: Readings) -> Advice {
  Surplus { part, spare } = surplus
  :retire(part, most_to_retire(part, spare, ledger, readings), spare)
}

// Fewer cards can mean fewer stops, by making room on the train, so this starts from the most.
fn most_to_retire(part: Part, spare: Int, ledger: Ledger, readings: Readings) -> Int {
  claim 0 <= result <= max(spare, 0) and adds_no_stop(part, result, ledger, readings)
  claim every more in result + 1..=spare { not adds_no_stop(part, more, ledger, readings) }

  before = predict(ledger, readings).stopped_seconds
  for count in reverse 1..=spare {
    after = predict(with_retired(ledger, part, count, readings.now), readings).stopped_seconds
    if after <= before { return count }
  }

  0
}

pub spec fn adds_no_stop(part: Part, count: Int, ledger: Ledger, readings: Readings) -> Bool {
  marked = after_retiring(ledger, part, count, readings.now)
  predict(marked, readings).stopped_seconds <= predict(ledger, readings).stopped_seconds
}

// The ledger after this many presses of the part's − button.
pub spec fn after_retiring(ledger: Ledger, part: Part, count: Int, now: Int) -> Ledger {
  if count <= 0 { return ledger }
  after_retiring_one(after_retiring(ledger, part, count - 1, now), part, now)
}

pub spec fn after_retiring_one(ledger: Ledger, part: Part, now: Int) -> Ledger {
  var marked = ledger
  if card_to_retire(part, ledger, now) is some(card) { marked.note_retiring(card) }
  marked
}

fn with_retired(ledger: Ledger, part: Part, count: Int, now: Int) -> Ledger {
  claim identical(result, after_retiring(ledger, part, count, now))

  var marked = copy ledger
  for done in 0..count {
    invariant identical(marked, after_retiring(ledger, part, done, now))

    if card_to_retire(part, marked, now) is some(card) { marked.note_retiring(card) }
  }

  marked
}
