// The runner, who carries one urgent bin at a time from the dock or the shelves to its station.
//
// The claims write out his 4 minutes and his 6 runs on purpose. They state each rule a second time,
// so that a slip in a constant fails a proof.
import ./changes { carries_no_more, same_cards, same_losses, same_parts, scans_moves }
import ./clock { minute, tick }
import ./deck { Deck }
import ./product { Part }

// He takes this long to reach any station, and as long again to come back.
pub const walking_time = 4 * minute
pub const runs_per_shift = 6

// Where he gets his bin.
pub type Source = dock | shelves

pub data Run { part: Part, source: Source, left_at: Int }

pub fn Run.delivers_at(self) -> Int { @left_at + walking_time }

pub fn Run.back_at(self) -> Int { @left_at + 2 * walking_time }

pub type Runner { pub readonly runs_used: Int = 0, pub readonly last_run: Run? = none }
  claim 0 <= @runs_used <= 6

pub fn Runner.new() -> Runner { Runner {} }

pub fn Runner.runs_left(self) -> Int { runs_per_shift - @runs_used }

// When he'll be back, if he's out.
pub fn Runner.out_until(self, now: Int) -> Int? {
  run = try @last_run
  if now < run.back_at() { run.back_at() } else { none }
}

// Whether he has at most one bin, which he set off with less than four minutes ago, and is taking
// to its own station.
pub spec fn Runner.has_sound_load(self, deck: Deck, now: Int) -> Bool {
  every id, card in deck.cards {
    if card.place == :runner {
      @last_run.map(run => (run.part, run.left_at)) == some((card.part, card.since))
        and now < card.since + 4 * minute
        and (now - card.since) % tick == 0
        and every other in 0..id { deck.cards[other].place != :runner }
    }
  }
}

pub fn Runner.sent(self, part: Part, source: Source, now: Int) -> Runner {
  require @runs_left() > 0 and @out_until(now) is none

  Runner { runs_used: @runs_used + 1, last_run: Run { part, source, left_at: now } }
}

// Puts his bin on its rack, if this is when he gets there.
pub fn Runner.walk(self, edit deck: Deck, now: Int) {
  claim same_cards(deck, old deck) and scans_moves(deck, old deck)
  claim if (old deck).is_as_of(now) { deck.is_as_of(now) }
  claim same_parts(deck, old deck) and same_losses(deck, old deck)
  claim carries_no_more(deck, old deck)
  claim if @has_sound_load(old deck, now - tick) { @has_sound_load(deck, now) }

  // He touches no other card.
  spec is_there = @last_run is some(run) and now == run.left_at + 4 * minute
  claim every id, was in old deck.cards {
    card = deck.cards[id]
    if is_there and was.place == :runner { card.is_carried(was, :rack, now) } else { card == was }
  }

  if @last_run?.delivers_at() == now { deck.take_from_runner(now) }
}
