// Helpers for the page's charts.

// Maps values from 0 to `most` onto the picture's units from `start` to `end`.
pub data Scale { most: F64, start: F64, end: F64 }

pub fn Scale.at(self, value: F64) -> F64 { @start + (@end - @start) * value / @most }

// Round values to label an axis with, from 0 to the first that's at least `most`.
pub fn ticks(most: F64) -> List<Int> {
  step = [1, 2, 5, 10, 20, 30, 60].first_where(size => most <= F64(size * 6)) else 120
  var values: List<Int> = [0]
  while F64(values[values.size - 1]) < max(most, 1.0) { values.push(values.size * step) }
  values
}

// An SVG path through evenly spaced values, where the nth is at n on the x scale.
pub fn line_through(values: [Int], x: Scale, y: Scale) -> Text {
  var path = ""
  for n, value in values {
    path.add(
      "{if n == 0 { "M" } else { "L" }}{x.at(F64(n)).to_fixed(1)} {y.at(F64(value)).to_fixed(1)}"
    )
  }

  path
}

// The same, closed along the x axis.
pub fn area_under(values: [Int], x: Scale, y: Scale) -> Text {
  "{line_through(values, x, y)}V{y.start}H{x.start}Z"
}
