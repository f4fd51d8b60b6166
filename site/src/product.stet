// What the factory builds, and the parts that go into it.

pub table Model | label: Str {
  city          | "City"
  electric      | "Electric"
  cargo         | "Cargo"
}

pub type BinSize = Int where 1 <= it <= 24

// Each part is fitted at a station of its own, and the stations stand in this order.
pub table Part | label: Str  | initial: Str | bin_size: BinSize {
  wheels       | "Wheels"    | "W"          | 24
  motors       | "Motors"    | "M"          | 8
  batteries    | "Batteries" | "B"          | 10
  panniers     | "Panniers"  | "P"          | 6
  crates       | "Crates"    | "C"          | 4
}

pub const station_count = 5

expect Part.all.size == station_count

pub fn list_parts(parts: [Part]) -> Text { parts.map(part => part.name).join(" and ") }

pub table parts_per_bike(part: Part, model: Model) -> Int {
  :wheels    | :cargo              => 3
  :wheels    | _                   => 2
  :motors    | :electric or :cargo => 1
  :batteries | :electric           => 1
  :batteries | :cargo              => 2
  :panniers  | :city               => 1
  :crates    | :cargo              => 1
  _          | _                   => 0
}
