// The shifts that can be played.
import random
import ./advice { rack_room }
import ./clock { at, hour, minute, shift_hours, shift_start }
import ./need { cards_needed, timetabled_trip }
import ./plan { Mix, Plan }
import ./product { Part }
import ./tugger { Carts }

// Things that happen on the floor without the console being told.
pub type Mishap = drop_card(Part) | hold_tugger(minutes: Int) | sweep

pub data Event { time: Int, mishap: Mishap }

pub data Setup {
  plan: Plan,
  // Each part starts with the cards that the first hour needs, and this many more, if they fit.
  spare_cards: Int = 0,
  carts: Carts = 4,
  events: List<Event> = [],
}

pub fn Setup.cards(self) -> List<Part> {
  claim every part: Part { 1 <= result.count_of(part) <= rack_room }

  Part.all.flat_map(part => {
    needed = cards_needed(@plan.hours[0].hourly_use(part), timetabled_trip, part.bin_size)
    List.filled((needed + @spare_cards).clamp(1, rack_room), part)
  })
}

pub table Scenario | title: Str          | briefing: Str {
  rush             | "The electric rush" | "The cards suit city bikes, but electric ones take over at 08:00. Get ahead of the change, and watch for cards that don't come back."
  fleet            | "The fleet order"   | "A courier firm wants cargo bikes, whose bulky parts will fill the train. A bin that's left on the dock comes a whole round late."
  butterfingers    | "Butterfingers"     | "The mix is steady, but cards keep getting dropped, and the aisle will be blocked. Not every overdue card is really lost."
  overstocked      | "Just in case"      | "The last supervisor added a card whenever he felt nervous. See how much stock you can take away without stopping the line."
  surprise         | "Surprise me"       | "The plan and the mishaps are drawn at random, and are new each time that you start over."
}

pub fn Scenario.next(self) -> Scenario { Scenario.all[(Int(self) + 1) % Scenario.all.size] }

// Only the surprise uses the seed.
pub fn Scenario.setup(self, seed: Int) -> Setup {
  match self {
    :rush => Setup {
      plan: Plan {
        hours: [
          :commuter, :commuter, :electric, :electric, :electric, :balanced, :balanced, :commuter,
        ],
      },
      events: [drop(at(6, 5), :panniers), drop(at(9, 10), :motors), drop(at(11, 20), :batteries)],
    }
    :fleet => Setup {
      plan: Plan {
        hours: [:balanced, :balanced, :fleet, :fleet, :fleet, :fleet, :balanced, :balanced],
      },
      events: [drop(at(9, 40), :crates)],
    }
    :butterfingers => Setup { plan: Plan.steady(:balanced), carts: 5, events: fumbles() }
    :overstocked => Setup {
      plan: Plan {
        hours: [
          :balanced, :balanced, :balanced, :commuter, :commuter, :commuter, :electric, :electric,
        ],
      },
      spare_cards: 4,
      carts: 5,
    }
    :surprise => draw_setup(seed)
  }
}

fn drop(time: Int, part: Part) -> Event { Event { time, mishap: :drop_card(part) } }

fn fumbles() -> List<Event> {
  [
    drop(at(6, 10), :motors),
    drop(at(7, 0), :wheels),
    drop(at(7, 40), :motors),
    Event { time: at(9, 2), mishap: :hold_tugger(12) },
    drop(at(10, 0), :batteries),
    drop(at(10, 30), :crates),
    drop(at(11, 10), :batteries),
    Event { time: at(12, 30), mishap: :sweep },
  ]
}

fn draw_setup(seed: Int) -> Setup {
  var rng = random.new(seed)
  var mixes: List<Mix> = Mix.all.list()
  rng.shuffle(edit mixes)
  plan = Plan { hours: List.filled_by(shift_hours, index => mixes[index / 2]) }

  var events = List<Event>()
  for _ in 0..rng.between(3, 6) {
    events.push(drop(draw_time(edit rng), Part.all[rng.below(Part.all.size)]))
  }

  events.push(Event { time: draw_time(edit rng), mishap: :hold_tugger(rng.between(5, 12)) })
  Setup { plan, events }
}

// The last hour is left alone, since a mishap there would have no time to matter.
fn draw_time(edit rng: random.Rng) -> Int {
  shift_start + rng.between(1, (shift_hours - 1) * hour / minute) * minute
}
