// Where things stand in the picture of the floor.
import math { pi }
import ../card { Card }
import ../floor { Floor }
import ../product { Part }
import ../runner { walking_time }
import ../scan { CardId, Place }
import ../tugger { Tugger, arrival_at, arrival_home, bins_per_cart, fewest_carts }

pub const width = 1000.0
pub const height = 424.0
pub const station_spacing = 180.0

// The aisle is two straights joined by half circles, and the tugger drives it clockwise.
pub const aisle_left = 110.0
pub const aisle_top = 236.0
pub const straight = 780.0
pub const radius = 78.0

const bend = pi * radius
const lap = 2.0 * (straight + bend)
const parking = straight + bend + 440.0
const cart_spacing = 64.0

// The runner waits at the end of the dock, and his footpath runs inside the aisle.
pub const runner_home = Point { x: 878.0, y: 334.0 }
const footpath_y = 270.0
const doorstep_y = 212.0

// The floor doesn't remember where a bin stood before it moved. So every bin leaves the dock from
// the middle of a usual queue, and leaves the train from the last cart that's always hitched.
const usual_dock_rank = 4
const usual_cart = fewest_carts

// These are in the factory's seconds.
const stop_time = 40.0
const hop_time = 40.0

pub data Point { x: F64, y: F64 }

// The heading is in degrees, clockwise from the right.
pub data Pose { at: Point, heading: F64 }

// `walked` is how far he is from home, along his path.
pub data Stride { at: Point, walked: F64 = 0.0, is_returning: Bool = false }

pub data Token { id: CardId, card: Card, at: Point }

pub fn station_x(station: Int) -> F64 { 140.0 + station_spacing * F64(station) }

fn pose_on_aisle(distance: F64) -> Pose {
  along = distance - (distance / lap).floor() * lap
  if along >= lap / 2.0 {
    // The second half of the lap is the first, turned about the middle.
    mirror = pose_on_aisle(along - lap / 2.0)
    at = Point { x: width - mirror.at.x, y: 2.0 * (aisle_top + radius) - mirror.at.y }
    return Pose { at, heading: mirror.heading + 180.0 }
  }

  angle = max(0.0, along - straight) / radius
  x = aisle_left + min(along, straight) + radius * angle.sin()
  Pose { at: Point { x, y: aisle_top + radius * (1.0 - angle.cos()) }, heading: angle * 180.0 / pi }
}

// The picture runs `lag` seconds behind the simulation, which lets it move smoothly between ticks.
fn tugger_distance(tugger: Tugger, lag: F64) -> F64 {
  time = F64(tugger.position) - (if tugger.is_held { 0.0 } else { lag })
  var left_at = 0.0, left_from = parking - lap
  for (arrival, distance) in timetable() {
    if time < arrival {
      return mix(left_from, distance, (time - left_at) / (arrival - left_at))
    }

    (left_at, left_from) = (arrival + stop_time, distance)
  }

  parking
}

fn timetable() -> List<(F64, F64)> {
  stops = Part.all.map(part => (F64(arrival_at(part)), station_x(Int(part)) + 50.0 - aisle_left))
  stops + [(F64(arrival_home), parking)]
}

// Goes from one number to the other as `progress` goes from 0 to 1, starting and ending gently.
fn mix(from: F64, to: F64, progress: F64) -> F64 {
  share = progress.clamp(0.0, 1.0)
  from + (to - from) * share * share * (3.0 - 2.0 * share)
}

// The tractor is vehicle 0, and its carts follow.
pub fn vehicle_pose(tugger: Tugger, vehicle: Int, lag: F64) -> Pose {
  pose_on_aisle(tugger_distance(tugger, lag) - cart_spacing * F64(vehicle))
}

// He walks out at an even pace, and back the same way.
pub fn runner_stride(floor: Floor, lag: F64) -> Stride {
  run = floor.runner.last_run else return Stride { at: runner_home }
  legs = ((F64(floor.now - run.left_at) - lag) / F64(walking_time)).clamp(0.0, 2.0)
  to_path = runner_home.y - footpath_y
  along = runner_home.x - station_x(Int(run.part))
  walked = (1.0 - (legs - 1.0).abs()) * (along + runner_home.y - doorstep_y)
  at = Point {
    x: runner_home.x - (walked - to_path).clamp(0.0, along),
    y: runner_home.y - min(walked, to_path) - max(0.0, walked - to_path - along),
  }

  Stride { at, walked, is_returning: 1.0 < legs < 2.0 }
}

fn runner_hands(floor: Floor, lag: F64) -> Point {
  at = runner_stride(floor, lag).at
  Point { x: at.x - 20.0, y: at.y - 3.0 }
}

// Every card that's still in the factory, and where to draw it.
pub fn tokens(floor: Floor, lag: F64) -> List<Token> {
  var found = List<Token>()
  for place in Place.all {
    for group in groups(floor, place) {
      for rank, id in group {
        card = floor.deck.cards[id]
        at = slot(floor, card.part, place, rank, group.size, lag)
        found.push(Token { id, card, at: mid_hop(floor, card, at, lag) })
      }
    }
  }

  found
}

// The cards in a place, split into the rows or piles that they stand in.
fn groups(floor: Floor, place: Place) -> List<List<CardId>> {
  match place {
    :retired => []
    :rack | :post | :lost => Part.all.map(part => floor.deck.queue_of(part, place))
    // The train is unloaded from the back, so that the bins that stay aboard don't shift.
    :train => [Part.all.reversed().flat_map(part => floor.deck.queue_of(part, place))]
    else => [floor.deck.queue(place)]
  }
}

fn slot(floor: Floor, part: Part, place: Place, rank: Int, count: Int, lag: F64) -> Point {
  (tugger, x) = (floor.tugger, station_x(Int(part)))
  match place {
    :rack => Point { x: x - 68.0 + 27.0 * F64(rank % 5), y: 188.0 - 34.0 * F64(rank / 5) }
    :post => Point { x: x + 72.0, y: 194.0 - spread(rank, count, 14.0, 48.0) }
    :pouch => {
      tractor = vehicle_pose(tugger, 0, lag).at
      Point { x: tractor.x, y: tractor.y - spread(rank, count, 3.5, 28.0) }
    }
    :store => in_two_rows(296.0, -1.0, 112.0, rank, count)
    :dock => in_two_rows(566.0, 1.0, 252.0, rank, count)
    :train => {
      cart = cart_spacing * F64(1 + rank / bins_per_cart)
      seat = 27.0 * F64(rank % bins_per_cart) - 13.5
      pose_on_aisle(tugger_distance(tugger, lag) - cart - seat).at
    }
    :runner => runner_hands(floor, lag)
    else => Point { x: x + 10.0 - spread(rank, count, 28.0, 84.0), y: 268.0 }
  }
}

fn in_two_rows(start: F64, direction: F64, room: F64, rank: Int, count: Int) -> Point {
  x = start + direction * spread(rank / 2, (count + 1) / 2, 28.0, room)
  Point { x, y: 346.0 - 32.0 * F64(rank % 2) }
}

// Items stand `gap` apart, or closer if that's the only way to fit.
fn spread(rank: Int, count: Int, gap: F64, room: F64) -> F64 {
  F64(rank) * min(gap, room / F64(max(1, count - 1)))
}

// A card that has just moved is drawn on its way. A picture with no lag is a still one, and shows
// every card in its place.
fn mid_hop(floor: Floor, card: Card, to: Point, lag: F64) -> Point {
  progress = (F64(floor.now - card.since) - lag) / hop_time
  if lag == 0.0 or progress >= 1.0 { return to }
  from = runner_hop_start(floor, card, lag) else loop_hop_start(floor, card, lag) else return to
  Point { x: mix(from.x, to.x, progress), y: mix(from.y, to.y, progress) }
}

// A card that goes round the loop comes from the place before its own.
fn loop_hop_start(floor: Floor, card: Card, lag: F64) -> Point? {
  tugger = floor.tugger
  match card.place {
    :post => slot(floor, card.part, :rack, 0, 1, lag)
    :pouch => slot(floor, card.part, :post, 0, 1, lag)
    :store if tugger.position >= arrival_home => slot(floor, card.part, :pouch, 0, 1, lag)
    :dock => on_shelf(card.part)
    :train => slot(floor, card.part, :dock, usual_dock_rank, 1, lag)
    :rack => vehicle_pose(tugger, usual_cart, lag).at
    else => none
  }
}

// This is none unless the runner has just taken the card, or has just delivered it.
fn runner_hop_start(floor: Floor, card: Card, lag: F64) -> Point? {
  run = try floor.runner.last_run
  if card.place == :runner {
    return match run.source {
      :dock => slot(floor, card.part, :dock, usual_dock_rank, 1, lag)
      :shelves => on_shelf(card.part)
    }
  }

  is_delivered = card.place == :rack and card.part == run.part and card.since == run.delivers_at()
  if is_delivered { runner_hands(floor, lag) } else { none }
}

fn on_shelf(part: Part) -> Point { Point { x: shelf_x(part), y: 330.0 } }

pub fn shelf_x(part: Part) -> F64 { 362.0 + 35.0 * F64(Int(part)) }
