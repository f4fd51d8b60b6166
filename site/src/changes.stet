// The ways in which a deck may change, which only claims use. Each compares it now with how it was.
import ./advice { Advice, rack_room }
import ./deck { Deck }
import ./product { Part }
import ./scan { Scan, latest_scan }

// Whether each card that there was is still here, and hasn't been swapped for another.
pub spec fn keeps_cards(now: Deck, was: Deck) -> Bool {
  now.cards.size >= was.cards.size
    and every id in 0..was.cards.size { now.cards[id].follows(was.cards[id]) }
}

// The same, and none has been issued or marked for retirement.
pub spec fn same_cards(now: Deck, was: Deck) -> Bool {
  keeps_cards(now, was)
    and now.cards.size == was.cards.size
    and every id in 0..was.cards.size { now.cards[id].is_retiring == was.cards[id].is_retiring }
}

// Whether each card is still there, no part has got more cards or bins than its rack has room for,
// and none has had its last card marked.
pub spec fn keeps_each_part_sound(now: Deck, was: Deck) -> Bool {
  keeps_cards(now, was) and every part: Part {
    now.room_taken(part) <= max(rack_room, was.room_taken(part))
      and (if was.has_wanted_card(part) { now.has_wanted_card(part) })
  }
}

// Whether each card that has a bin is just as it was, and no other has got one.
pub spec fn same_bins(now: Deck, was: Deck) -> Bool {
  same_cards(now, was) and every id, card in now.cards {
    if card.units > 0 or was.cards[id].units > 0 { card == was.cards[id] }
  }
}

// Whether cards have only been carried about: no bin was filled, and no part was taken from one.
pub spec fn same_parts(now: Deck, was: Deck) -> Bool {
  every id, card in now.cards {
    if id < was.cards.size {
      card.units == was.cards[id].units and card.bins_filled == was.cards[id].bins_filled
    } else {
      card.bins_filled == 0
    }
  }
}

// Whether each bin that has been filled had a card waiting for it at the supermarket, and only one
// bin was filled for that card. A card that has just been issued starts there.
pub spec fn fills_for_cards(now: Deck, was: Deck) -> Bool {
  every id, card in now.cards {
    if id < was.cards.size {
      before = was.cards[id]
      card.bins_filled == before.bins_filled
        or (card.bins_filled == before.bins_filled + 1 and before.place == :store)
    } else {
      card.bins_filled <= 1
    }
  }
}

// Whether no card has been dropped or found.
pub spec fn same_losses(now: Deck, was: Deck) -> Bool {
  every id, card in now.cards {
    (card.place == :lost) == (id < was.cards.size and was.cards[id].place == :lost)
  }
}

// Whether the runner has been given no bin, and hasn't put one down.
pub spec fn same_run(now: Deck, was: Deck) -> Bool {
  every id, card in now.cards {
    (card.place == :runner) == (id < was.cards.size and was.cards[id].place == :runner)
      and (if card.place == :runner { card.since == was.cards[id].since })
  }
}

// Whether each card that there was is still where it was.
pub spec fn same_places(now: Deck, was: Deck) -> Bool {
  every id, card in now.cards {
    id >= was.cards.size or (card.place, card.since) == (was.cards[id].place, was.cards[id].since)
  }
}

// The same, except that a card may have gone to the runner from the dock or the supermarket.
pub spec fn moves_only_to_runner(now: Deck, was: Deck) -> Bool {
  every id, card in now.cards {
    id >= was.cards.size
      or (card.place, card.since) == (was.cards[id].place, was.cards[id].since)
      or (card.place == :runner and was.cards[id].place is :dock | :store)
  }
}

// Whether no bin has been put on the train.
pub spec fn carries_no_more(now: Deck, was: Deck) -> Bool {
  now.bins_aboard() <= was.bins_aboard() and every id, card in now.cards {
    card.place != :train or (id < was.cards.size and was.cards[id].place == :train)
  }
}

// Whether every card that has been issued or has moved, other than by being dropped, has a scan
// that the console is still to hear.
pub spec fn scans_moves(now: Deck, was: Deck) -> Bool {
  every id, card in now.cards {
    if latest_scan(now.scans, id) is none {
      id < was.cards.size and latest_scan(was.scans, id) is none and every scan: Scan {
        if was.cards[id].fits(scan) { card.fits(scan) }
      }
    }
  }
}

// Whether every card that has been issued or marked was called for by some of this advice.
pub spec fn is_advised(now: Deck, was: Deck, advice: [Advice]) -> Bool {
  now.cards.size <= was.cards.size + advice.sum(cards_to_issue) and every id, card in now.cards {
    is_new = id >= was.cards.size
    is_newly_marked = card.is_retiring and (is_new or not was.cards[id].is_retiring)
    (if is_new { advice.any(it => issues(it, card.part, now)) })
      and (if is_newly_marked { advice.any(it => marks(it, id, card.part)) })
  }
}

spec fn cards_to_issue(advice: Advice) -> Int {
  match advice {
    :add(_, count, _) => max(count, 0)
    :replace(_) => 1
    else => 0
  }
}

spec fn issues(advice: Advice, part: Part, deck: Deck) -> Bool {
  match advice {
    :add(short, _, _) => short == part
    :replace(card) => card < deck.cards.size and deck.cards[card].part == part
    else => false
  }
}

spec fn marks(advice: Advice, id: Int, part: Part) -> Bool {
  match advice {
    :retire(spare, _, _) => spare == part
    :replace(card) | :write_off(card) => card == id
    else => false
  }
}
