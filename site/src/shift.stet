// A shift in progress. This joins the floor to the console, which hears only the floor's scans,
// and carries out the supervisor's orders. This file has what a shift holds and what can be read
// from it. Each way of changing it is in one of the parts, which share these imports.
import ./advice { Advice, Draft, card_to_retire, draft_advice, rack_room, room_for }
import ./card { Card }
import ./changes {
  fills_for_cards, is_advised, keeps_each_part_sound, moves_only_to_runner, same_bins, same_cards,
  same_losses, same_parts, same_places,
}
import ./clock { minute, shift_end }
import ./deck { Deck, with_mark }
import ./dispatch { Dispatch, dispatch_for }
import ./floor { Floor }
import ./forecast { Forecast, Readings, predict, readings_from }
import ./hearing { hear, is_in_step }
import ./hold_ups { HoldUps }
import ./journal { Journal }
import ./ledger { Ledger }
import ./line { Line }
import ./need { Need, need_for }
import ./night_shift { hand_over, work_night_shift }
import ./plan { Mix, Plan, hour_index }
import ./product { Part }
import ./runner { Run, Runner }
import ./runner_advice { advise_run }
import ./scan { CardId, Scan }
import ./scenario { Event, Mishap, Setup }
import ./spares { after_retiring, after_retiring_one, weigh }
import ./tally { Tally }
import ./trip { is_overdue }
import ./tugger { Carts, Tugger }
import ./waiting_drops { WaitingDrops }

part shift/step, shift/mishaps, shift/orders, shift/advising, shift/proofs

pub type Shift {
  // This is private, since its deck shows which cards are lost.
  floor: Floor,
  pub readonly ledger: Ledger,
  pub readonly tally: Tally,
  pub readonly journal: Journal = Journal(),
  // Whether the console's advice is followed as soon as it's given.
  pub readonly is_automatic: Bool = false,
  events: List<Event>,
  waiting_drops: WaitingDrops = WaitingDrops(),
  hold_ups: HoldUps = HoldUps(),
}
  // These always hold. Their words are defined in shift/proofs.stet and changes.stet.
  claim has_heard_all(@ledger, @floor) and has_sound_loads(@floor)
  claim every method { keeps_each_part_sound(@floor.deck, old @floor.deck) }
  // Any method but these, which pass time or make trouble, does no more than an order may.
  claim every method except [step, play_mishaps, suffer] { @differs_only_by_orders(old self) }
  // Only the methods that are listed can fill or empty a bin, use a run, issue or mark a card, or
  // change whether the advice is followed for her.
  claim every method except [step, send_runner] { same_parts(@floor.deck, old @floor.deck) }
  claim every method except [step, send_runner, send_runner_from_dock, follow, follow_all] {
    @floor.runner == old @floor.runner
  }
  claim every pub method except [add_card, retire_card, replace_card, write_off, follow, step] {
    same_cards(@floor.deck, old @floor.deck)
  }
  claim every method except [set_automatic] { @is_automatic == old @is_automatic }

pub fn Shift.new(setup: Setup) -> Shift {
  claim every part: Part {
    result.floor.deck.has_wanted_card(part) and result.floor.deck.room_taken(part) <= rack_room
  }

  var floor = work_night_shift(setup)
  ledger = hand_over(edit floor.deck)
  Shift { floor, ledger, tally: Tally(floor), events: setup.events }
}

pub fn Shift.now(self) -> Int { @floor.now }

pub fn Shift.plan(self) -> read Plan { @floor.plan }

pub fn Shift.line(self) -> read Line { @floor.line }

pub fn Shift.tugger(self) -> read Tugger { @floor.tugger }

pub fn Shift.runner(self) -> read Runner { @floor.runner }

// The floor as it really is, lost cards and all. A claim in app.stet keeps this from the console.
pub fn Shift.true_floor(self) -> read Floor { @floor }

pub fn Shift.is_over(self) -> Bool { @now() >= shift_end }

// How long the tugger has been held up, in all, between then and now.
pub fn Shift.held_since(self, time: Int) -> Int { @hold_ups.seconds_between(time, @now()) }

pub fn Shift.need_for(self, part: Part) -> Need { need_for(part, @ledger, @floor.plan, @now()) }

pub fn Shift.dispatch_for(self, part: Part) -> Dispatch {
  dispatch_for(part, @ledger, @floor.runner, @now())
}

pub fn Shift.forecast(self) -> Forecast { predict(@ledger, readings_from(@floor)) }

// Does something that makes scans, and has the console hear them. This isn't a method, since what
// every method must keep is a matter for its callers, which know what the change is.
fn change_floor(edit shift: Shift, change: fn(edit Floor)) {
  change(edit shift.floor)
  hear(shift.floor.deck.take_scans(), edit shift.ledger, edit shift.journal)
}
