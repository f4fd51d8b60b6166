// The orders that she can give, about the plan, the carts, the cards and the runner.
part of shift

// Hours that have passed can't be planned again.
pub fn Shift.replan(edit self, index: Int, mix: Mix) {
  claim every i, was in old @floor.plan.hours {
    @floor.plan.hours[i] == (if i == index and i >= hour_index(@now()) { mix } else { was })
  }

  if index >= hour_index(@now()) { @floor.plan.hours[index] = mix }
}

pub fn Shift.set_automatic(edit self, is_automatic: Bool) { @is_automatic = is_automatic }

pub fn Shift.set_carts(edit self, carts: Carts) { @floor.tugger.carts = carts }

pub fn Shift.add_card(edit self, part: Part) {
  claim if room_for(part, old @ledger) > 0 {
    @floor.deck.cards == old @floor.deck.cards + [Card(part, @floor.now)]
  } else {
    identical(self, old self)
  }

  proof room_is_known(@ledger, @floor.deck, part)
  if room_for(part, @ledger) > 0 { issue_card(edit self, part) }
}

// The room that the console works out from its scans is the room that there really is.
proof fn room_is_known(ledger: Ledger, deck: Deck, part: Part) {
  require is_in_step(ledger, deck)

  claim room_for(part, ledger) == rack_room - deck.room_taken(part)
}

pub fn Shift.retire_card(edit self, part: Part) {
  claim match card_to_retire(part, old @ledger, old @floor.now) {
    some(card) => @floor.deck.cards == with_mark(old @floor.deck.cards, card)
    none => identical(self, old self)
  }

  claim identical(@ledger, after_retiring_one(old @ledger, part, @now()))

  if card_to_retire(part, @ledger, @now()) is some(card) { mark_card(edit self, card) }
}

// The old card is retired, so that it can't call for a second refill if it turns up.
pub fn Shift.replace_card(edit self, card: CardId) {
  spec was = old @floor.deck.cards
  spec known = (old @ledger).entries[card]
  claim if is_overdue(known.last, old @floor.now) and not known.is_retiring {
    @floor.deck.cards == with_mark(was, card) + [Card(was[card].part, @floor.now)]
  } else {
    identical(self, old self)
  }

  if not @ledger.entries[card].is_suspect(@now()) { return }
  mark_card(edit self, card)
  issue_card(edit self, @ledger.entries[card].last.part)
}

// Gives up on an overdue card without replacing it, as long as its part has another.
pub fn Shift.write_off(edit self, card: CardId) {
  spec known = (old @ledger).entries[card]
  spec others = (old @ledger).circulating(known.last.part, old @floor.now)
  claim if is_overdue(known.last, old @floor.now)
      and not known.is_retiring
      and not others.is_empty() {
    @floor.deck.cards == with_mark(old @floor.deck.cards, card)
  } else {
    identical(self, old self)
  }

  entry = @ledger.entries[card]
  has_others = not @ledger.circulating(entry.last.part, @now()).is_empty()
  if entry.is_suspect(@now()) and has_others { mark_card(edit self, card) }
}

// This and `mark_card` aren't methods, since by themselves they could overfill a rack or take a
// part's last card. The orders above are proved not to.
fn issue_card(edit shift: Shift, part: Part) {
  change_floor(edit shift, (edit floor) => { _ = floor.deck.issue(part, floor.now) })
}

fn mark_card(edit shift: Shift, card: CardId) {
  claim shift.floor.deck.cards == with_mark(old shift.floor.deck.cards, card)

  shift.floor.deck.retire(card)
  shift.ledger.note_retiring(card)
  shift.journal.see_mark(shift.now(), shift.ledger.entries[card])
}

// Her own order, which is the only one that can send him to the shelves.
pub fn Shift.send_runner(edit self, part: Part) {
  spec cards = old @floor.deck.cards
  claim match ((old self).dispatch_for(part), (old @floor.deck).next_to_fill(part)) {
    (:from_dock(card), _) => @floor.deck.cards[card].is_carried(cards[card], :runner, @floor.now)
      and runs_only_with(card, @floor, old @floor)
    (:from_shelves(_), some(card)) => @floor.deck.cards[card].is_picked(cards[card], @floor.now)
      and runs_only_with(card, @floor, old @floor)
    else => identical(self, old self)
  }

  // He never picks from the shelves while a bin of that part is on the dock, or without a card.
  claim every id, was in cards {
    if @floor.deck.cards[id].bins_filled != was.bins_filled {
      was.place == :store
        and not was.is_retiring
        and every other in cards { other.part != was.part or other.place != :dock }
    }
  }

  match @dispatch_for(part) {
    :from_dock(_) => @send_runner_from_dock(part)
    // The card that the console names may have been dropped, so he goes by those that are there.
    :from_shelves(_) =>
      change_floor(edit self, (edit floor) => floor.send_runner_from_shelves(part))
    else => {}
  }
}

// Following advice comes straight here, so it does nothing if the bin has left the dock.
fn Shift.send_runner_from_dock(edit self, part: Part) {
  claim if (old self).dispatch_for(part) is :from_dock(card) {
    scan = Scan { card, part, place: :runner, time: old @floor.now }
    has_left_dock(card, @floor, old @floor) and identical(@ledger, (old @ledger).with_scan(scan))
  } else {
    identical(self, old self)
  }

  :from_dock(card) = @dispatch_for(part) else return
  change_floor(edit self, (edit floor) => floor.send_runner_from_dock(card))
}

// Whether one run has been used, and no card but this one has changed.
spec fn runs_only_with(card: CardId, now: Floor, was: Floor) -> Bool {
  now.runner.runs_used == was.runner.runs_used + 1
    and every id, other in was.deck.cards { id == card or now.deck.cards[id] == other }
}

// Whether he has just taken this card's bin from the dock, and nothing else has changed.
spec fn has_left_dock(card: CardId, now: Floor, was: Floor) -> Bool {
  card < was.deck.cards.size
    and now.deck.cards.size == was.deck.cards.size
    and was.deck.cards[card].place == :dock
    and now.deck.cards[card].is_carried(was.deck.cards[card], :runner, was.now)
    and runs_only_with(card, now, was)
    and now.runner.last_run
      == some(Run { part: was.deck.cards[card].part, source: :dock, left_at: was.now })
    and identical(now, Floor { ..was, deck: now.deck, runner: now.runner })
}
