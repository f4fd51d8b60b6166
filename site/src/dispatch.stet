// Whether the runner can be sent for a part, going by the scans, and which bin he'd take.
import ./clock { minute, shift_end }
import ./ledger { Ledger }
import ./product { Part }
import ./runner { Runner }
import ./scan { CardId }

pub type Dispatch = ready(card: CardId) | shift_over | no_run_left | out(until: Int) | no_bin

pub fn dispatch_for(part: Part, ledger: Ledger, runner: Runner, now: Int) -> Dispatch {
  spec is_back = if runner.last_run is some(run) { now >= run.left_at + 8 * minute }
  spec has_bin = ledger.entries.any(entry => entry.last.part == part and entry.last.place == :dock)
  claim (result is :ready(_)) == (now < shift_end and runner.runs_used < 6 and is_back and has_bin)

  // None of the part's bins has been on the dock longer than the one that he'd take.
  claim if result is :ready(card) {
    card < ledger.entries.size
      and ledger.entries[card].last.part == part
      and ledger.entries[card].last.place == :dock
      and every entry in ledger.entries {
        if entry.last.part == part and entry.last.place == :dock {
          entry.last.time >= ledger.entries[card].last.time
        }
      }
  }

  if now >= shift_end { return :shift_over }
  if runner.runs_left() == 0 { return :no_run_left }
  if runner.out_until(now) is some(time) { return :out(time) }
  docked = ledger.entries.filter(entry => entry.last.part == part and entry.last.place == :dock)
  oldest = docked.min_by(entry => entry.last.time) else return :no_bin
  :ready(oldest.last.card)
}
