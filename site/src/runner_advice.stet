// Whether to advise sending the runner, which is only ever with a bin from the dock. The console
// finds out by trying a run in its forecast.
import ./advice { Advice }
import ./clock { minute }
import ./dispatch { dispatch_for }
import ./forecast { Forecast, Readings, first_to_starve, predict }
import ./ledger { Ledger }
import ./product { Part }
import ./scan { CardId, Scan }

// A run is considered only for a stop that has begun, or is due within this time.
pub const urgent_within = 20 * minute

pub fn advise_run(ledger: Ledger, readings: Readings) -> Advice? {
  claim if result is some(advice) { is_helpful_run(advice, ledger, readings) }

  // A forecast is slow, and for most of a shift there's no bin that he could take from the dock.
  (runner, now) = (readings.runner, readings.now)
  if not Part.all.any(part => dispatch_for(part, ledger, runner, now) is :from_dock(_)) {
    return none
  }

  forecast = predict(ledger, readings)
  (_, stops_at) = try first_to_starve(forecast.outlooks)
  if stops_at - now > urgent_within { return none }

  var best: Advice? = none, most_saved = 0
  for outlook in forecast.outlooks {
    part = outlook.part
    if outlook.starves_at != stops_at { continue }
    :from_dock(card) = dispatch_for(part, ledger, runner, now) else continue
    saved = forecast.stopped_seconds - predict_run(part, card, ledger, readings).stopped_seconds
    if saved > most_saved {
      (best, most_saved) = (:run_from_dock(part, card, saved), saved)
    }
  }

  best
}

// Whether it's a run that can be sent now, and takes the time that it says off the forecast.
spec fn is_helpful_run(advice: Advice, ledger: Ledger, readings: Readings) -> Bool {
  :run_from_dock(part, card, saved) = advice else return false
  dispatch_for(part, ledger, readings.runner, readings.now) == :from_dock(card)
    and saved > 0
    and predict_run(part, card, ledger, readings) returns _
    and predict_run(part, card, ledger, readings).stopped_seconds + saved
      == predict(ledger, readings).stopped_seconds
}

// The forecast that there would be if he set off now with this card's bin.
fn predict_run(part: Part, card: CardId, ledger: Ledger, readings: Readings) -> Forecast {
  scanned = ledger.with_scan(Scan { card, part, place: :runner, time: readings.now })
  predict(scanned, Readings { ..readings, runner: readings.runner.sent(part, :dock, readings.now) })
}
