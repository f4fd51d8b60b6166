// What goes wrong in a shift, by its own script or because she makes trouble.
part of shift

fn Shift.play_mishaps(edit self) {
  claim same_cards(@floor.deck, old @floor.deck)
  claim @floor.now == old @floor.now
  claim if (old self).has_no_mishap_at(@floor.now) { @floor.deck == old @floor.deck }
  spec stays_swept = (old self).is_swept() and (old self).has_no_drop_at(old @floor.now)
  claim if stays_swept { @is_swept() }
  claim if (old self).only_drops_at(@floor.now) {
    @ledger == old @ledger and @journal == old @journal
  }

  now = @now()
  for event in @events.filter(event => event.time == now) {
    invariant if stays_swept { @is_swept() }
    invariant if (old self).has_no_mishap_at(now) { identical(self, old self) }

    @suffer(event.mishap)
  }

  if @hold_ups.is_over(now) { @floor.tugger.release() }
  for part in @waiting_drops.take_all() { @suffer(:drop_card(part)) }
}

pub fn Shift.suffer(edit self, mishap: Mishap) {
  claim if mishap is :drop_card(_) { @looks_like(old self) }
  claim match mishap {
    :drop_card(part) => @waiting_drops.parts.has(part)
      or any card in old @floor.deck.cards { card.part == part and card.place.is_loose() }
    :hold_tugger(_) => @is_swept() == (old self).is_swept()
    :sweep => @is_swept()
  }

  now = @now()
  match mishap {
    :drop_card(part) => {
      is_lost = @floor.deck.lose(part, now)
      if not is_lost { @waiting_drops.add(part) }
    }
    :hold_tugger(minutes) => {
      @floor.tugger.hold()
      @journal.see_hold_up(now)
      @hold_ups.add(now, minutes * minute)
    }
    :sweep => {
      @waiting_drops = WaitingDrops()
      change_floor(edit self, (edit floor) => floor.deck.sweep(now))
    }
  }
}

spec fn Shift.has_no_mishap_at(self, time: Int) -> Bool {
  @waiting_drops.parts.is_empty() and every event in @events { event.time != time }
}

spec fn Shift.has_no_drop_at(self, time: Int) -> Bool {
  every event in @events { event.time != time or event.mishap is not :drop_card(_) }
}

// Whether no card is lost, and no drop is waiting for one.
spec fn Shift.is_swept(self) -> Bool {
  @waiting_drops.parts.is_empty() and every card in @floor.deck.cards { card.place != :lost }
}

// Whether all that's to go wrong at this time is that cards are dropped.
spec fn Shift.only_drops_at(self, time: Int) -> Bool {
  every event in @events { event.time != time or event.mishap is :drop_card(_) }
}

// Whether the console has the same to go on in both. Only where their loose cards are may differ.
pub spec fn Shift.looks_like(self, other: Shift) -> Bool {
  identical(self, Shift {
    ..other,
    floor: Floor { ..other.floor, deck: @floor.deck },
    waiting_drops: @waiting_drops,
  }) and same_bins(@floor.deck, other.floor.deck)
}
