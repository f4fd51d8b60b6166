import ./clock { at, minute }
import ./helpers { Move, play, rush_at }
import ./scan { Scan }
import ./scenario { Scenario }
import ./shift { Shift }

const now = at(7, 0)

// These are the cards that the commuter mix needs.
const enough = [5, 3, 3, 6, 2]

fn Ledger.issue(edit self, part: Part, place: Place, minutes_ago: Int = 0) -> CardId {
  card = @entries.size
  @record(Scan { card, part, place, time: now - minutes_ago * minute })
  card
}

fn stocked(counts: [Int]) -> Ledger {
  var ledger = Ledger()
  for part in Part.all {
    for _ in 0..counts[Int(part)] { _ = ledger.issue(part, :rack) }
  }

  ledger
}

const nothing = Draft { advice: [], surpluses: [] }

test "a loop that has what it needs gets no advice" {
  expect draft_advice(stocked(enough), Plan.steady(:commuter), Tugger(4), now) == nothing
}

test "missing cards come first, then shortages, then surpluses" {
  var ledger = stocked([7, 2, 3, 4, 2])
  late = ledger.issue(:motors, :post, minutes_ago: 23)
  expect draft_advice(ledger, Plan.steady(:commuter), Tugger(4), now) == Draft {
    advice: [:replace(late), :add(:panniers, 2, 2)],
    surpluses: [Surplus { part: :wheels, spare: 2 }],
  }

  // The surplus is weighed, and put after the rest.
  var shift = rush_at(at(7, 0))
  shift.add_card(:wheels)
  expect shift.advice()
    == [:replace(13), :add(:motors, 3, 3), :add(:batteries, 2, 2), :retire(:wheels, 1, 1)]
}

test "a missing card that its part can do without is written off, and isn't counted as spare" {
  var ledger = stocked([5, 4, 3, 6, 2])
  late = ledger.issue(:motors, :post, minutes_ago: 23)
  expect draft_advice(ledger, Plan.steady(:commuter), Tugger(4), now)
    == Draft { advice: [:write_off(late)], surpluses: [Surplus { part: :motors, spare: 1 }] }
}

test "a shortage is made up as far as the rack has room, and says how large it is either way" {
  (retiring, to_add) = each((4, 5), (7, 2), (9, 0))
  var ledger = stocked([5, 3, 3, 1, 2])
  for _ in 0..retiring { ledger.note_retiring(ledger.issue(:panniers, :rack)) }
  expect draft_advice(ledger, Plan.steady(:commuter), Tugger(4), now).advice
    == [:add(:panniers, to_add, 5)]
}

test "another cart is advised while the plan would overfill the train" {
  fleet = Plan.steady(:fleet)
  expect draft_advice(stocked([6, 5, 7, 3, 6]), fleet, Tugger(4), now)
    == Draft { advice: [:hitch_cart], surpluses: [] }
  expect draft_advice(stocked([6, 5, 7, 3, 6]), fleet, Tugger(5), now) == nothing
}

test "a retiring card takes up room on the rack only while it has a bin" {
  var ledger = stocked([0, 0, 0, 0, 8])
  ledger.note_retiring(ledger.issue(:crates, :post))
  ledger.note_retiring(0)
  expect room_for(:crates, ledger) == 2
}

test "the runner's bin takes up room on the rack, even if its card is retiring" {
  var ledger = stocked([0, 0, 0, 0, 8])
  ledger.note_retiring(ledger.issue(:crates, :runner))
  expect room_for(:crates, ledger) == 1
}

test "the card to retire is a loose one, or else on the open bin, and never the last" {
  var ledger = Ledger()
  _ = ledger.issue(:crates, :train, minutes_ago: 50)
  behind = ledger.issue(:crates, :rack, minutes_ago: 10)
  open = ledger.issue(:crates, :rack, minutes_ago: 30)
  loose = ledger.issue(:crates, :pouch, minutes_ago: 1)
  _ = ledger.issue(:crates, :post, minutes_ago: 25)
  for card in [loose, open, behind] {
    expect card_to_retire(:crates, ledger, now) == card
    ledger.note_retiring(card)
  }

  expect card_to_retire(:crates, ledger, now) is none
}

test "following the advice leaves each part with what it needs, but for room and kept cards" (
  scenario: Scenario,
  moves: List<Move>,
) {
  var shift = Shift(scenario.setup(moves.size))
  for move in moves { play(edit shift, move) }

  // Replacing several cards at once can leave some to spare, which the next advice retires.
  for _ in 0..2 { play(edit shift, :follow_advice) }

  // Retiring one part's cards can free some that were kept for another.
  while shift.advice().first_where(it => it is :retire(_, count, _) and count > 0) is some(advice) {
    shift.follow(advice)
  }

  expect shift.ledger.suspects(shift.now()).is_empty()
  for part in Part.all {
    held = shift.true_floor().deck.cards.count(card => card.part == part and not card.is_retiring)
    needed = shift.need_for(part).cards
    expect held >= needed or room_for(part, shift.ledger) == 0
    retiring = shift.advice().first_where(it => it is :retire(named, _, _) and named == part)
    expect retiring == (if held > needed { Advice.retire(part, 0, held - needed) } else { none })
  }
}
