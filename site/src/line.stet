// The assembly line. It moves as one, so a station that's short of parts stops all five.
import ./changes { carries_no_more, same_cards, same_run, scans_moves }
import ./clock { tick }
import ./deck { Deck }
import ./plan { Mix, beat }
import ./product { Model, Part, parts_per_bike, station_count }

pub type Line {
  // There's one bike at each station.
  pub readonly bikes: List<Model>,
  pub readonly built: Int = 0,
  // How far through the beat it is, in seconds.
  pub readonly worked: Int = 0,
  // The parts that this beat is still waiting for, with one item for each.
  missing: List<Part> = [],
}
  claim @bikes.size == station_count
  // No work is done on a bike until its parts have all been taken.
  claim @missing.is_empty() or @worked == 0

pub fn Line.new(mix: Mix) -> Line {
  Line { bikes: List.filled_by(station_count, station => mix.model(-station)) }
}

pub fn Line.is_stopped(self) -> Bool { not @missing.is_empty() }

pub fn Line.is_short_of(self, part: Part) -> Bool { @missing.has(part) }

// The stations that are holding it up.
pub fn Line.starved(self) -> List<Part> { Part.all.filter(part => @is_short_of(part)) }

fn Line.parts_for_beat(self) -> List<Part> {
  claim every part: Part {
    result.count_of(part) == parts_per_bike(part, @bikes[Int(part)])
  }

  Part.all.flat_map(part => List.filled(parts_per_bike(part, @bikes[Int(part)]), part))
}

// Works for one tick. A beat starts only when every station has taken all that its bike needs.
pub fn Line.work(edit self, edit deck: Deck, mix: Mix, now: Int) {
  claim same_cards(deck, old deck) and scans_moves(deck, old deck)
  claim if (old deck).is_as_of(now) { deck.is_as_of(now) }
  claim carries_no_more(deck, old deck) and same_run(deck, old deck)

  // It touches only the bins at its stations, and takes just what its bikes call for.
  claim every id, was in old deck.cards {
    deck.cards[id].bins_filled == was.bins_filled
      and (if was.place == :rack { deck.cards[id].place != :lost } else { deck.cards[id] == was })
  }

  spec starts_beat = old @worked == 0 and not (old self).is_stopped()
  claim every part: Part {
    called_for = if starts_beat { parts_per_bike(part, (old @bikes)[Int(part)]) } else { 0 }
    deck.units_used(part) + @missing.count_of(part)
      == (old deck).units_used(part) + (old @missing).count_of(part) + called_for
  }

  if @worked == 0 {
    // A station takes what there is even if it's too few, or that bin would never release its card.
    wanted = if @is_stopped() { replace(edit @missing, []) } else { @parts_for_beat() }
    for done, part in wanted {
      invariant every it: Part {
        deck.units_used(it) + @missing.count_of(it)
          == (old deck).units_used(it) + wanted[..done].count_of(it)
      }

      if not deck.use_part(part, now) { @missing.push(part) }
    }

    if @is_stopped() { return }
  }

  @worked += tick
  if @worked == beat {
    @worked = 0
    @built += 1
    @bikes.insert(0, mix.model(@built))
    @bikes.truncate(station_count)
  }
}
