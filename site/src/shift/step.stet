// One tick of a shift.
part of shift

pub fn Shift.step(edit self) {
  // No card is issued or marked, unless she has asked for the advice to be followed and it says so.
  claim if old @is_automatic {
    is_advised(@floor.deck, old @floor.deck, (old self).advice())
  } else {
    same_cards(@floor.deck, old @floor.deck)
  }

  // Nor is the runner sent.
  claim @floor.runner == old @floor.runner or (old @is_automatic and (old self).advises_run())
  claim fills_for_cards(@floor.deck, old @floor.deck)

  // Only the line takes parts, apart from the forecast, which has cards of its own.
  claim never uses Deck.use_part except [Line.work, predict]

  // No card is dropped or found but by a mishap that was due.
  claim if (old self).has_no_mishap_at(@now()) { same_losses(@floor.deck, old @floor.deck) }

  // After a sweep, no card is lost until another drop is made.
  claim if (old self).is_swept() and (old self).has_no_drop_at(@now()) { @is_swept() }

  // The console learns from the tick's scans, the line and the tugger, and not from a card that's
  // dropped during it or was dropped before.
  claim if not (old self).is_over() and (old self).only_drops_at(@now()) {
    (@ledger, @journal) == watch((old self).after_own_orders(), @floor)
  }

  if @is_over() { return }
  if @is_automatic and @now() % minute == 0 { @follow_all() }

  change_floor(edit self, (edit floor) => floor.step())
  @play_mishaps()
  @tally.count(@floor)
  @journal.see_tick(@now(), @ledger, @floor.line, @floor.tugger)
}

spec fn Shift.after_own_orders(self) -> Shift {
  var shift = self
  if @is_automatic and @now() % minute == 0 { shift.follow_all() }
  shift
}

// The ledger and the log after a tick in which nothing goes wrong. They get no sight of the cards.
spec fn watch(shift: Shift, later: Floor) -> (Ledger, Journal) {
  var floor = shift.floor, ledger = shift.ledger, journal = shift.journal
  floor.step()
  hear(floor.deck.scans, edit ledger, edit journal)
  journal.see_tick(later.now, ledger, later.line, later.tugger)
  (ledger, journal)
}
