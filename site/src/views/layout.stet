// Where things stand in the picture of the floor.
import math { pi }
import ../card { Card }
import ../floor { Floor }
import ../product { Part }
import ../scan { CardId, Place }
import ../tugger { Tugger, arrival_at, arrival_home, bins_per_cart }

pub const width = 1000.0
pub const height = 424.0
pub const station_spacing = 180.0

// The aisle is two straights joined by half circles, and the tugger drives it clockwise.
pub const aisle_left = 110.0
pub const aisle_top = 236.0
pub const straight = 780.0
pub const radius = 78.0

const bend = pi * radius
const lap = 2.0 * (straight + bend)
const parking = straight + bend + 440.0
const cart_spacing = 64.0

// These are in the factory's seconds.
const stop_time = 40.0
const hop_time = 40.0

pub data Point { x: F64, y: F64 }

// The heading is in degrees, clockwise from the right.
pub data Pose { at: Point, heading: F64 }

pub data Token { id: CardId, card: Card, at: Point }

pub fn station_x(station: Int) -> F64 { 140.0 + station_spacing * F64(station) }

fn pose_on_aisle(distance: F64) -> Pose {
  along = distance - (distance / lap).floor() * lap
  if along >= lap / 2.0 {
    // The second half of the lap is the first, turned about the middle.
    mirror = pose_on_aisle(along - lap / 2.0)
    at = Point { x: width - mirror.at.x, y: 2.0 * (aisle_top + radius) - mirror.at.y }
    return Pose { at, heading: mirror.heading + 180.0 }
  }

  angle = max(0.0, along - straight) / radius
  x = aisle_left + min(along, straight) + radius * angle.sin()
  Pose { at: Point { x, y: aisle_top + radius * (1.0 - angle.cos()) }, heading: angle * 180.0 / pi }
}

// The picture runs `lag` seconds behind the simulation, which lets it move smoothly between ticks.
fn tugger_distance(tugger: Tugger, lag: F64) -> F64 {
  time = F64(tugger.position) - (if tugger.is_held { 0.0 } else { lag })
  var left_at = 0.0, left_from = parking - lap
  for (arrival, distance) in timetable() {
    if time < arrival {
      return mix(left_from, distance, (time - left_at) / (arrival - left_at))
    }

    (left_at, left_from) = (arrival + stop_time, distance)
  }

  parking
}

fn timetable() -> List<(F64, F64)> {
  stops = Part.all.map(part => (F64(arrival_at(part)), station_x(Int(part)) + 50.0 - aisle_left))
  stops + [(F64(arrival_home), parking)]
}

// Goes from one number to the other as `progress` goes from 0 to 1, starting and ending gently.
fn mix(from: F64, to: F64, progress: F64) -> F64 {
  share = progress.clamp(0.0, 1.0)
  from + (to - from) * share * share * (3.0 - 2.0 * share)
}

// The tractor is vehicle 0, and its carts follow.
pub fn vehicle_pose(tugger: Tugger, vehicle: Int, lag: F64) -> Pose {
  pose_on_aisle(tugger_distance(tugger, lag) - cart_spacing * F64(vehicle))
}

// Every card that's still in the factory, and where to draw it.
pub fn tokens(floor: Floor, lag: F64) -> List<Token> {
  var found = List<Token>()
  for place in Place.all {
    for group in groups(floor, place) {
      for rank, id in group {
        card = floor.deck.cards[id]
        at = slot(floor.tugger, card.part, place, rank, group.size, lag)
        found.push(Token { id, card, at: mid_hop(floor, card, at, lag) })
      }
    }
  }

  found
}

// The cards in a place, split into the rows or piles that they stand in.
fn groups(floor: Floor, place: Place) -> List<List<CardId>> {
  match place {
    :retired => []
    :rack | :post | :lost => Part.all.map(part => floor.deck.queue_of(part, place))
    // The train is unloaded from the back, so that the bins that stay aboard don't shift.
    :train => [Part.all.reversed().flat_map(part => floor.deck.queue_of(part, place))]
    else => [floor.deck.queue(place)]
  }
}

fn slot(tugger: Tugger, part: Part, place: Place, rank: Int, count: Int, lag: F64) -> Point {
  x = station_x(Int(part))
  match place {
    :rack => Point { x: x - 68.0 + 27.0 * F64(rank % 5), y: 188.0 - 34.0 * F64(rank / 5) }
    :post => Point { x: x + 72.0, y: 194.0 - spread(rank, count, 14.0, 48.0) }
    :pouch => {
      tractor = vehicle_pose(tugger, 0, lag).at
      Point { x: tractor.x, y: tractor.y - spread(rank, count, 3.5, 28.0) }
    }
    :store => in_two_rows(296.0, -1.0, 112.0, rank, count)
    :dock => in_two_rows(566.0, 1.0, 252.0, rank, count)
    :train => {
      cart = cart_spacing * F64(1 + rank / bins_per_cart)
      seat = 27.0 * F64(rank % bins_per_cart) - 13.5
      pose_on_aisle(tugger_distance(tugger, lag) - cart - seat).at
    }
    :runner => Point { x: 880.0, y: 330.0 }
    else => Point { x: x + 10.0 - spread(rank, count, 28.0, 84.0), y: 268.0 }
  }
}

fn in_two_rows(start: F64, direction: F64, room: F64, rank: Int, count: Int) -> Point {
  x = start + direction * spread(rank / 2, (count + 1) / 2, 28.0, room)
  Point { x, y: 346.0 - 32.0 * F64(rank % 2) }
}

// Items stand `gap` apart, or closer if that's the only way to fit.
fn spread(rank: Int, count: Int, gap: F64, room: F64) -> F64 {
  F64(rank) * min(gap, room / F64(max(1, count - 1)))
}

// A card that has just moved is drawn on its way. A picture with no lag is a still one, and shows
// every card in its place.
fn mid_hop(floor: Floor, card: Card, to: Point, lag: F64) -> Point {
  progress = (F64(floor.now - card.since) - lag) / hop_time
  if lag == 0.0 or progress >= 1.0 { return to }
  from = hop_start(floor.tugger, card, lag) else return to
  Point { x: mix(from.x, to.x, progress), y: mix(from.y, to.y, progress) }
}

fn hop_start(tugger: Tugger, card: Card, lag: F64) -> Point? {
  match card.place {
    :post => slot(tugger, card.part, :rack, 0, 1, lag)
    :pouch => slot(tugger, card.part, :post, 0, 1, lag)
    :store if tugger.position >= arrival_home => slot(tugger, card.part, :pouch, 0, 1, lag)
    :dock => Point { x: shelf_x(card.part), y: 330.0 }
    :train => slot(tugger, card.part, :dock, 4, 1, lag)
    :rack => vehicle_pose(tugger, 2, lag).at
    else => none
  }
}

pub fn shelf_x(part: Part) -> F64 { 362.0 + 35.0 * F64(Int(part)) }
