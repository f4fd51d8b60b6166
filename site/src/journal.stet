// The console's log of the shift. Like the rest of the console, it can't see a card being dropped.
import ./clock { minutes_text, tick }
import ./ledger { Entry, Ledger }
import ./line { Line }
import ./product { list_parts }
import ./scan { Scan, card_name }
import ./trip { is_overdue }
import ./tugger { Tugger }

pub type Tone = plain | good | bad

pub data Note { time: Int, text: Text, tone: Tone }

pub type Journal {
  pub readonly notes: List<Note> = [],
  stopped_at: Int? = none,
  tugger_position: Int = 0,
}

pub fn Journal.new() -> Journal { Journal {} }

// This is private, so that the log can only say what the console has seen.
fn Journal.write(edit self, time: Int, text: Str, tone: Tone = :plain) {
  @notes.push(Note { time, text, tone })
}

pub fn Journal.see_hold_up(edit self, now: Int) {
  @write(now, "The aisle is blocked, and the tugger has to wait.", tone: :bad)
}

pub fn Journal.see_mark(edit self, now: Int, entry: Entry) {
  @write(now, "{entry.name()} is marked for retirement.")
}

// `before` is the card's entry until this scan, which is none for a new card.
pub fn Journal.see_scan(edit self, scan: Scan, before: Entry?) {
  name = card_name(scan.card, scan.part)
  entry = before else return @write(scan.time, "{name} is issued.")
  if scan.place == :runner {
    source = if entry.last.place == :store { " from the shelves" } else { "" }
    return @write(scan.time, "The runner sets off with {name}{source}.")
  }

  if entry.last.place == :runner {
    return @write(scan.time, "The runner delivers {name} to its rack.", tone: :good)
  }

  match (is_overdue(entry.last, scan.time), scan.place == :retired) {
    (true, true) => @write(scan.time, "{name} turns up. It was retired, so it gets no refill.")
    (true, false) => @write(scan.time, "{name} turns up.", tone: :good)
    (false, true) => @write(scan.time, "{name} leaves the loop, its bin empty.")
    (false, false) => {}
  }
}

pub fn Journal.see_tick(edit self, now: Int, ledger: Ledger, line: Line, tugger: Tugger) {
  for entry in ledger.suspects(now) {
    if not entry.is_suspect(now - tick) { @write(now, "{entry.name()} is overdue.", tone: :bad) }
  }

  // A tugger that's held as it sets off stays at the start of its round for many ticks.
  has_set_off = tugger.position < @tugger_position
  @tugger_position = tugger.position
  if has_set_off and tugger.left_behind > 0 {
    @write(
      now,
      "The train is full, and leaves {tugger.left_behind.with_noun("bin", "bins")} behind.",
    )
  }

  @see_line(now, line)
}

fn Journal.see_line(edit self, now: Int, line: Line) {
  if line.is_stopped() and @stopped_at is none {
    @stopped_at = now
    @write(now, "The line stops for {list_parts(line.starved())}.", tone: :bad)
  } else if not line.is_stopped() and @stopped_at.take() is some(since) {
    @write(now, "The line runs again, after {minutes_text(now - since)}.", tone: :good)
  }
}
