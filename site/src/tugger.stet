// The train, which follows the same timetable on every round.
import ./changes { same_cards, same_losses, same_parts, same_run, scans_moves }
import ./clock { minute, tick }
import ./deck { Deck }
import ./product { Part }

pub const round = 20 * minute
pub const bins_per_cart = 2
pub const fewest_carts = 2
pub const most_carts = 5

pub type Carts = Int where fewest_carts <= it <= most_carts

// The timetable, in seconds after it leaves the supermarket. It waits there until the round ends.
pub fn arrival_at(part: Part) -> Int { (3 + 2 * Int(part)) * minute }

pub const arrival_home = 16 * minute

pub type Tugger {
  // A change takes effect when it's next loaded.
  pub carts: Carts,
  pub readonly carts_hitched: Carts,
  // How far through its round it is, in seconds.
  pub readonly position: Int = 0,
  // How many bins it had no room for when it was last loaded.
  pub readonly left_behind: Int = 0,
  pub readonly is_held: Bool = false,
}
  claim 0 <= @position < round and @position % tick == 0

pub fn Tugger.new(carts: Carts) -> Tugger { Tugger { carts, carts_hitched: carts } }

pub fn Tugger.capacity(self) -> Int { @carts_hitched * bins_per_cart }

// Whether the bins aboard fit on its carts, and it hasn't driven past the station of any of them.
// The 2 is written out on purpose, so that a slip in `bins_per_cart` can't raise the limit too.
pub spec fn Tugger.has_sound_load(self, deck: Deck) -> Bool {
  deck.bins_aboard() <= @carts_hitched * 2
    and every card in deck.cards { card.place != :train or arrival_at(card.part) > @position }
}

pub fn Tugger.hold(edit self) { @is_held = true }

pub fn Tugger.release(edit self) { @is_held = false }

// Drives for one tick, and serves the stop that it comes to, if any.
pub fn Tugger.drive(edit self, edit deck: Deck, now: Int) {
  claim same_cards(deck, old deck) and scans_moves(deck, old deck)
  claim if (old deck).is_as_of(now) { deck.is_as_of(now) }
  claim same_parts(deck, old deck) and same_losses(deck, old deck) and same_run(deck, old deck)
  claim if (old self).has_sound_load(old deck) { @has_sound_load(deck) }

  if @is_held { return }
  @position = (@position + tick) % round
  if @position == 0 {
    @carts_hitched = @carts
    waiting = deck.queue(:dock)
    loaded = min(waiting.size, @capacity())
    @left_behind = waiting.size - loaded
    deck.move_all(waiting[..loaded], now)
  } else if @position == arrival_home {
    deck.move_all(deck.queue(:pouch), now)
  } else if Part.all.first_where(part => arrival_at(part) == @position) is some(part) {
    deck.move_all(deck.queue_of(part, :train) + deck.queue_of(part, :post), now)
  }
}
