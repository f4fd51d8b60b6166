// The night shift, which leaves the floor and the ledger that her shift begins with.
import ./advice { rack_room }
import ./clock { minute, shift_start }
import ./deck { Deck }
import ./floor { Floor }
import ./hearing { hear, is_in_step }
import ./journal { Journal }
import ./ledger { Ledger }
import ./product { Part }
import ./runner { Runner }
import ./scenario { Setup }

// It runs for this long, so that cards are spread round the loop at handover.
const warm_up = 85 * minute

pub fn work_night_shift(setup: Setup) -> Floor {
  claim result.deck.is_as_of(result.now) and result.tugger.has_sound_load(result.deck)
  claim result.deck.is_told_by_scans()
  claim result.runner.has_sound_load(result.deck, result.now) and result.runner == Runner()
  claim every part: Part {
    result.deck.has_wanted_card(part) and result.deck.room_taken(part) <= rack_room
  }

  var floor = Floor(shift_start - warm_up, setup.plan, setup.cards(), setup.carts)
  while floor.now < shift_start { floor.step() }
  floor
}

// The night shift's scans are worth keeping, but its log isn't.
pub fn hand_over(edit deck: Deck) -> Ledger {
  proved require deck.is_told_by_scans()
  claim is_in_step(result, deck) and deck.scans.is_empty() and deck.cards == old deck.cards

  var ledger = Ledger(), night_log = Journal()
  hear(deck.take_scans(), edit ledger, edit night_log)
  ledger
}
