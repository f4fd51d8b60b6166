// The drops that found none of their part's cards without a bin, and wait to take the next one.
import ./product { Part }

pub type WaitingDrops { pub readonly parts: List<Part> = [] }
  // At most one drop waits for each part.
  claim every part: Part { @parts.count_of(part) <= 1 }

pub fn WaitingDrops.new() -> WaitingDrops { WaitingDrops {} }

pub fn WaitingDrops.add(edit self, part: Part) {
  if not @parts.has(part) { @parts.push(part) }
}

// Leaves none waiting, and returns the parts that they were for.
pub fn WaitingDrops.take_all(edit self) -> List<Part> { replace(edit @parts, []) }
