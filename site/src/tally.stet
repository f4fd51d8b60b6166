// The shift's score: how long the line stood still, and how much stock it took.
import ./clock { minute, tick }
import ./floor { Floor }
import ./product { Part }

pub data Stop { from: Int, seconds: Int, parts: List<Part> }

// When the forecast and the log say that it began, which is at the end of its first tick.
pub fn Stop.seen_at(self) -> Int { @from + tick }

pub type Tally {
  pub readonly stops: List<Stop> = [],
  // The bins on the floor as the shift began, and at the end of each minute since.
  pub readonly stock: List<Int>,
  bins_summed: Int = 0,
  ticks: Int = 0,
}

pub fn Tally.new(floor: Floor) -> Tally { Tally { stock: [floor.deck.bins_on_floor()] } }

// Counts the tick that has just ended.
pub fn Tally.count(edit self, floor: Floor) {
  bins = floor.deck.bins_on_floor()
  @bins_summed += bins
  @ticks += 1
  if floor.now % minute == 0 { @stock.push(bins) }
  if floor.line.is_stopped() { @add_stop(floor.now - tick, floor.line.starved()) }
}

fn Tally.add_stop(edit self, from: Int, take parts: List<Part>) {
  if @stops.last() is some(last) and last.from + last.seconds == from and last.parts == parts {
    @stops[@stops.size - 1].seconds += tick
  } else {
    @stops.push(Stop { from, seconds: tick, parts })
  }
}

pub fn Tally.stopped_seconds(self) -> Int { @stops.sum(stop => stop.seconds) }

// Two stations can be starved at once, so these may add up to more than the line's total.
pub fn Tally.starved_seconds(self, part: Part) -> Int {
  @stops.filter(stop => stop.parts.has(part)).sum(stop => stop.seconds)
}

pub fn Tally.average_bins(self) -> F64 {
  if @ticks == 0 { F64(@stock[0]) } else { F64(@bins_summed) / F64(@ticks) }
}
