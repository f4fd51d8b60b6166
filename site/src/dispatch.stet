// Whether the runner can be sent for a part, going by the scans, and which bin he'd take.
//
// The claims write out his 8 minutes, his 6 runs and a card's 22 minutes on purpose. They state
// each rule a second time, so that a slip in a constant fails a proof.
import ./clock { minute, shift_end }
import ./ledger { Entry, Ledger }
import ./product { Part }
import ./runner { Runner }
import ./scan { CardId }

pub type Dispatch =
  | from_dock(card: CardId)
  | from_shelves(card: CardId)
  | shift_over
  | no_run_left
  | out(until: Int)
  | no_bin_or_card

pub fn Dispatch.is_ready(self) -> Bool { self is :from_dock(_) | :from_shelves(_) }

pub fn dispatch_for(part: Part, ledger: Ledger, runner: Runner, now: Int) -> Dispatch {
  spec is_back = if runner.last_run is some(run) { now >= run.left_at + 8 * minute }
  spec has_bin = ledger.entries.any(entry => entry.last.part == part and entry.last.place == :dock)
  spec has_card = ledger.entries.any(entry => is_to_fill(entry, part, now))
  spec is_free = now < shift_end and runner.runs_used < 6 and is_back
  claim (result is :from_dock(_)) == (is_free and has_bin)
  claim (result is :from_shelves(_)) == (is_free and not has_bin and has_card)

  // None of the part's bins has been on the dock longer than the one that he'd take.
  claim if result is :from_dock(card) {
    card < ledger.entries.size
      and ledger.entries[card].last.part == part
      and ledger.entries[card].last.place == :dock
      and every entry in ledger.entries {
        if entry.last.part == part and entry.last.place == :dock {
          entry.last.time >= ledger.entries[card].last.time
        }
      }
  }

  // Nor has any of its cards waited longer for a bin than the one that's named.
  claim if result is :from_shelves(card) {
    card < ledger.entries.size
      and is_to_fill(ledger.entries[card], part, now)
      and every entry in ledger.entries {
        if is_to_fill(entry, part, now) { entry.last.time >= ledger.entries[card].last.time }
      }
  }

  if now >= shift_end { return :shift_over }
  if runner.runs_left() == 0 { return :no_run_left }
  if runner.out_until(now) is some(time) { return :out(time) }
  docked = ledger.entries.filter(entry => entry.last.part == part and entry.last.place == :dock)
  if docked.min_by(entry => entry.last.time) is some(oldest) { return :from_dock(oldest.last.card) }
  waiting = ledger.circulating(part, now).filter(entry => entry.last.place == :store)
  first = waiting.min_by(entry => entry.last.time) else return :no_bin_or_card
  :from_shelves(first.last.card)
}

// Whether it's one of the part's cards that's at the supermarket, and isn't retiring or overdue.
spec fn is_to_fill(entry: Entry, part: Part, now: Int) -> Bool {
  entry.last.part == part
    and entry.last.place == :store
    and not entry.is_retiring
    and now - entry.last.time <= 22 * minute
}
