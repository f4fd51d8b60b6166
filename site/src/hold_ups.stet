// The times at which the aisle is blocked, and the tugger has to wait.

data Span { from: Int, until: Int }

// Each span starts no sooner than the one before it ends, so no time is counted twice.
pub type HoldUps { spans: List<Span> = [] }

pub fn HoldUps.new() -> HoldUps { HoldUps {} }

// This lengthens a hold-up that's going on, and never cuts one short.
pub fn HoldUps.add(edit self, now: Int, seconds: Int) {
  from = max(now, @spans.last()?.until else now)
  if now + seconds > from { @spans.push(Span { from, until: now + seconds }) }
}

pub fn HoldUps.is_over(self, now: Int) -> Bool { @spans.all(span => span.until <= now) }

// For how much of this time the tugger stood still.
pub fn HoldUps.seconds_between(self, from: Int, to: Int) -> Int {
  @spans.sum(span => max(0, min(span.until, to) - max(span.from, from)))
}
