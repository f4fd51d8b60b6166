// Puts the console's advice into words.
import ./advice { Advice }
import ./clock { minutes_text, time_text }
import ./need { bins_per_round, timetabled_trip }
import ./product { Part }
import ./scan { CardId }
import ./shift { Shift }
import ./tugger { bins_per_cart }

pub data Notice {
  // This stays the same while the advice does, even if its numbers change.
  key id: Text,
  advice: Advice,
  part: Part?,
  title: Text,
  reason: Text,
  button: Text,
}

pub fn notices(shift: Shift) -> List<Notice> { shift.advice().map(advice => notice(advice, shift)) }

fn notice(advice: Advice, shift: Shift) -> Notice {
  match advice {
    :replace(card) => {
      entry = shift.ledger.entries[card]
      Notice {
        id: entry.name(),
        advice,
        part: entry.last.part,
        title: "Card {entry.name()} may be lost",
        reason: why_replace(card, shift),
        button: "Replace {entry.name()}",
      }
    }
    :hitch_cart => Notice {
      id: "train",
      advice,
      part: none,
      title: "The train is too short",
      reason: why_hitch(shift),
      button: "Hitch a cart",
    }
    :add(part, count) => Notice {
      id: part.name,
      advice,
      part,
      title: "{part.label}: {count.with_noun("card", "cards")} short",
      reason: why_resize(part, shift),
      button: "Add {count}",
    }
    :retire(part, count) => Notice {
      id: part.name,
      advice,
      part,
      title: "{part.label}: {count.with_noun("card", "cards")} to spare",
      reason: why_resize(part, shift),
      button: "Retire {count}",
    }
  }
}

fn why_replace(card: CardId, shift: Shift) -> Text {
  last = shift.ledger.entries[card].last
  seen = "Last scanned {last.place.label.lower_ascii()} at {time_text(last.time)}."
  if shift.floor.tugger.is_held {
    "{seen} The tugger is held up, so it may only be late."
  } else {
    seen
  }
}

fn why_hitch(shift: Shift) -> Text {
  tugger = shift.floor.tugger
  if tugger.left_behind > 0 {
    return "It left {tugger.left_behind.with_noun("bin", "bins")} on the dock."
  }

  load = bins_per_round(shift.floor.plan, shift.now())
  "The plan calls for {load.to_fixed(1)} bins a round, and it holds {tugger.carts * bins_per_cart}."
}

fn why_resize(part: Part, shift: Shift) -> Text {
  need = shift.need_for(part)
  use = "Up to {need.hourly_use} an hour, in the {need.busiest.label} mix."
  if need.planned_trip == timetabled_trip { return use }
  "{use} A recent trip was slow, so this allows {minutes_text(need.planned_trip)}."
}
