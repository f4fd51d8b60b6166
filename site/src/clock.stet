// Times are whole seconds since midnight, on the factory's own clock.

pub const minute = 60
pub const hour = 60 * minute

// The simulation moves in steps of this length.
pub const tick = 10

pub const shift_hours = 8
pub const shift_start = 6 * hour
pub const shift_end = shift_start + shift_hours * hour

pub fn at(hours: Int, minutes: Int) -> Int { hours * hour + minutes * minute }

pub fn time_text(time: Int) -> Text {
  "{(time / hour).zero_pad(2)}:{(time % hour / minute).zero_pad(2)}"
}

// This rounds up, so that a short stop never reads as no stop at all.
pub fn whole_minutes(seconds: Int) -> Int { seconds.ceil_div(minute) }

pub fn minutes_text(seconds: Int) -> Text { "{whole_minutes(seconds)} min" }

// This goes by the minutes that the clock shows, so that it agrees with both times.
pub fn countdown_text(now: Int, time: Int) -> Text {
  minutes = time / minute - now / minute
  if minutes == 0 { "within a minute" } else { "in {minutes} min" }
}

expect [50, 60, 130].map(time => countdown_text(40, time))
  == ["within a minute", "in 1 min", "in 2 min"]

expect time_text(at(6, 5) + 59) == "06:05"
expect time_text(shift_end) == "14:00"
expect [0, 10, 60, 61].map(minutes_text) == ["0 min", "1 min", "1 min", "2 min"]
