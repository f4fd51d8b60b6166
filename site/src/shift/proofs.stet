// The words that the claims on a Shift use, and the rules that take more than one call to state.
// None of this runs.
part of shift

// Whether every scan has reached the console, so that it knows where each card is, unless that's
// been dropped.
spec fn has_heard_all(ledger: Ledger, floor: Floor) -> Bool {
  floor.deck.scans.is_empty() and floor.deck.is_as_of(floor.now) and is_in_step(ledger, floor.deck)
}

spec fn has_sound_loads(floor: Floor) -> Bool {
  floor.tugger.has_sound_load(floor.deck) and floor.runner.has_sound_load(floor.deck, floor.now)
}

// An order moves a card only to the runner, and only as he's sent. It doesn't move the line, the
// tugger or the clock, and it neither causes a mishap nor puts one off.
pub spec fn Shift.differs_only_by_orders(self, was: Shift) -> Bool {
  (floor, before) = (@floor, was.floor)
  moves_only_to_runner(floor.deck, before.deck)
    and (if floor.runner == before.runner { same_places(floor.deck, before.deck) })
    and (floor.line, floor.now, @tally) == (before.line, before.now, was.tally)
    and floor.tugger.position == before.tugger.position
    and floor.tugger.is_held == before.tugger.is_held
    and same_losses(floor.deck, before.deck)
    and (@events, @waiting_drops, @hold_ups) == (was.events, was.waiting_drops, was.hold_ups)
}

// A card that's still wanted can't stay lost for over 22 minutes without being suspected. And one
// that's suspected either is lost, or really has waited that long with no bin. The 22 is written
// out on purpose, so that a slip in `trip.allowance` fails the proof.
pub proof fn suspects_match_the_floor(shift: Shift, id: CardId) {
  require id < shift.floor.deck.cards.size

  spec card = shift.floor.deck.cards[id]
  spec is_late = shift.floor.now - card.since > 22 * minute
  spec is_suspected = shift.ledger.suspects(shift.floor.now).has(shift.ledger.entries[id])
  claim if card.place == :lost and is_late and not card.is_retiring { is_suspected }
  claim if is_suspected { card.units == 0 and (card.place == :lost or is_late) }
}

// A run is advised only if it can be sent now. Following that advice sends the card that it names,
// and the forecast then has less stopped time, by as much as was promised.
pub proof fn advised_runs_help(shift: Shift, part: Part, card: CardId, saved: Int, sent: Shift) {
  require shift.advice().has(:run_from_dock(part, card, saved))
  require shift.after_following(:run_from_dock(part, card, saved)) is some(it)
    and identical(it, sent)

  claim shift.dispatch_for(part) == :from_dock(card) and saved > 0
  claim if sent.forecast() returns after and shift.forecast() returns before {
    after.stopped_seconds + saved == before.stopped_seconds
  }

  // Sending him changes the ledger and the readings just as the console supposed when it tried it.
  prove shift.dispatch_for(part) == :from_dock(card)
  prove identical(sent.ledger, shift.ledger.with_scan(Scan {
    card,
    part,
    place: :runner,
    time: shift.now(),
  }))

  prove sent.floor.runner.last_run == some(Run { part, source: :dock, left_at: shift.now() })
  prove every it: Part {
    sent.floor.deck.units_at_station(it) == shift.floor.deck.units_at_station(it)
  }

  prove if readings_from(sent.floor) returns after and readings_from(shift.floor) returns before {
    identical(after, Readings { ..before, runner: sent.floor.runner })
  }
}

// Retiring the cards that the advice names never adds stopped time to the forecast. Nor does an
// order that the console gives for her, on the floor that its earlier orders have left.
pub proof fn advised_retiring_is_safe(
  shift: Shift,
  advice: Advice,
  earlier: Advice,
  retired: Shift,
) {
  require advice is :retire(_, _, _)
  require shift.advice().has(advice) or shift.afresh(earlier) == some(advice)
  require shift.after_following(advice) is some(it) and identical(it, retired)

  claim if retired.forecast() returns after and shift.forecast() returns before {
    after.stopped_seconds <= before.stopped_seconds
  }
}

// Only the proofs above call this. To a proof, it's none if the order doesn't return.
fn Shift.after_following(self, advice: Advice) -> Shift? {
  var shift = copy self
  shift.follow(advice)
  shift
}
