// The factory floor as it really is: the cards, the line, the tugger, the runner and the
// supermarket.
import ./changes { fills_for_cards, same_cards, same_losses, scans_moves }
import ./clock { minute, tick }
import ./deck { Deck }
import ./line { Line }
import ./plan { Plan }
import ./product { Part }
import ./runner { Runner }
import ./scan { CardId }
import ./tugger { Carts, Tugger }

// The supermarket's one picker fills a bin this often, in seconds.
const picking_time = 20

pub data Floor { now: Int, plan: Plan, deck: Deck, line: Line, tugger: Tugger, runner: Runner }

// A floor with a full bin at its station for each card listed.
pub fn Floor.new(now: Int, plan: Plan, cards: [Part], carts: Carts) -> Floor {
  claim result.now == now and result.deck.is_as_of(now)
  claim result.deck.cards.map(card => card.part) == cards
  claim result.tugger.has_sound_load(result.deck)
  claim result.deck.is_told_by_scans()
  claim result.runner.has_sound_load(result.deck, now) and result.runner == Runner()

  var deck = Deck()
  for part in cards {
    id = deck.issue(part, now)
    while deck.cards[id].can_move() {
      // Only the card that's being delivered can be on the train.
      invariant every other in 0..id { deck.cards[other].place != :train }

      deck.move_on(id, now)
    }
  }

  Floor { now, plan, deck, line: Line(plan.mix_at(now)), tugger: Tugger(carts), runner: Runner() }
}

pub fn Floor.send_runner_from_dock(edit self, card: CardId) {
  @runner = @runner.sent(@deck.cards[card].part, :dock, @now)
  @deck.give_to_runner(card, @now)
}

// Sends him with a bin from the shelves, if one of the part's cards is there to be filled.
pub fn Floor.send_runner_from_shelves(edit self, part: Part) {
  card = @deck.next_to_fill(part) else return
  @runner = @runner.sent(part, :shelves, @now)
  @deck.pick_for_runner(card, @now)
}

pub fn Floor.step(edit self) {
  // The passing of time never makes a card, and never destroys one.
  claim same_cards(@deck, old @deck)
  claim fills_for_cards(@deck, old @deck) and same_losses(@deck, old @deck)
  claim scans_moves(@deck, old @deck)
  claim every part: Part { @deck.room_taken(part) <= (old @deck).room_taken(part) }
  claim if (old @tugger).has_sound_load(old @deck) { @tugger.has_sound_load(@deck) }
  claim if (old @runner).has_sound_load(old @deck, old @now) { @runner.has_sound_load(@deck, @now) }
  claim @runner == old @runner

  // He's given no bin as time passes, and keeps the one that he has for exactly four minutes.
  // The 4 is written out on purpose, so that a slip in `runner.walking_time` fails the proof.
  claim if (old @runner).has_sound_load(old @deck, old @now) {
    every id, was in old @deck.cards {
      (@deck.cards[id].place == :runner)
        == (was.place == :runner and @now != was.since + 4 * minute)
    }
  }

  claim @now == old @now + tick
  claim if (old @deck).is_as_of(old @now) { @deck.is_as_of(@now) }

  @now += tick
  if @now % picking_time == 0 {
    // A retiring card gets no bin, so taking it out costs the picker no time.
    waiting = @deck.queue(:store)
    to_fill = waiting.find_where(id => not @deck.cards[id].is_retiring)
    @deck.move_all(waiting[..to_fill.map(at => at + 1) else waiting.size], @now)
  }

  @tugger.drive(edit @deck, @now)
  @runner.walk(edit @deck, @now)
  @line.work(edit @deck, @plan.mix_at(@now), @now)
}
