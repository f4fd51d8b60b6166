// What following the console's advice may do to the deck. This is only for claims.
import ./advice { Advice }
import ./deck { Deck }
import ./product { Part }

// Whether every card that has been issued or marked was called for by some of this advice.
pub spec fn is_advised(now: Deck, was: Deck, advice: [Advice]) -> Bool {
  now.cards.size <= was.cards.size + advice.sum(cards_to_issue) and every id, card in now.cards {
    is_new = id >= was.cards.size
    is_newly_marked = card.is_retiring and (is_new or not was.cards[id].is_retiring)
    (if is_new { advice.any(it => issues(it, card.part, now)) })
      and (if is_newly_marked { advice.any(it => marks(it, id, card.part)) })
  }
}

spec fn cards_to_issue(advice: Advice) -> Int {
  match advice {
    :add(_, count) => max(count, 0)
    :replace(_) => 1
    else => 0
  }
}

spec fn issues(advice: Advice, part: Part, deck: Deck) -> Bool {
  match advice {
    :add(short, _) => short == part
    :replace(card) => card < deck.cards.size and deck.cards[card].part == part
    else => false
  }
}

spec fn marks(advice: Advice, id: Int, part: Part) -> Bool {
  match advice {
    :retire(spare, _) => spare == part
    :replace(card) | :write_off(card) => card == id
    else => false
  }
}
