// How many cards a part needs, and how many carts the train does.
import ./clock { hour, minute, whole_minutes }
import ./ledger { Ledger }
import ./plan { Mix, Plan }
import ./product { BinSize, Part }
import ./trip { Trip }
import ./tugger { round }

// A new card can take over half an hour to bring its first bin, so the console looks well ahead.
pub const look_ahead = hour

// Bikes that were started in the last few minutes are still on the line.
const look_back = 5 * minute

// A card may just miss the tugger, and then takes one more round to come back.
pub const timetabled_trip = 2 * round

// Trips longer than this mean that the train is overloaded, and more cards would only queue for it.
pub const longest_planned_trip = 3 * round

const trips_considered = 4

pub data Need {
  // The mix that will use the part fastest, and how many it uses.
  busiest: Mix,
  hourly_use: Int,
  trips: List<Trip>,
  planned_trip: Int,
  cards: Int,
}

pub fn Need.average_trip(self) -> Int? {
  if @trips.is_empty() { none } else { @trips.sum(trip => trip.seconds()) / @trips.size }
}

pub fn cards_needed(hourly_use: Int, trip: Int, bin_size: BinSize) -> Int {
  require hourly_use >= 0 and trip >= 0

  // With one bin open, the others hold all that's used while a card is away. One fewer wouldn't.
  claim (result - 1) * bin_size * hour >= hourly_use * trip
  claim (result - 2) * bin_size * hour < hourly_use * trip

  // No part is ever left without a card.
  claim result >= 1

  (hourly_use * trip).ceil_div(hour * bin_size) + 1
}

fn coming_mixes(plan: Plan, now: Int) -> List<Mix> {
  plan.mixes_between(now - look_back, now + look_ahead)
}

pub fn need_for(part: Part, ledger: Ledger, plan: Plan, now: Int) -> Need {
  // It's what she gets by working out the tile's sum, from the numbers that are printed there.
  // So it has her 60 minutes to the hour on purpose, and not the clock's constants.
  claim result.cards
    == (result.hourly_use * whole_minutes(result.planned_trip)).ceil_div(60 * part.bin_size) + 1

  busiest = coming_mixes(plan, now).max_by(mix => mix.hourly_use(part)) else panic("no mix")
  hourly_use = busiest.hourly_use(part)
  trips = ledger.recent_trips(part, trips_considered)
  slowest = trips.map(trip => trip.seconds()).max() else timetabled_trip

  // It plans for the trip as it's shown, so that she can check the sum.
  planned_trip = whole_minutes(slowest.clamp(timetabled_trip, longest_planned_trip)) * minute
  cards = cards_needed(hourly_use, planned_trip, part.bin_size)
  Need { busiest, hourly_use, trips, planned_trip, cards }
}

// How many bins the busiest of the coming mixes empties in a round.
pub fn bins_per_round(plan: Plan, now: Int) -> F64 {
  var most = 0.0
  for mix in coming_mixes(plan, now) {
    bins_per_hour = Part.all.sum(part => F64(mix.hourly_use(part)) / F64(part.bin_size))
    most = max(most, bins_per_hour * F64(round) / F64(hour))
  }

  most
}
