// Puts the console's advice into words.
import ./advice { Advice }
import ./clock { minutes_text, time_text }
import ./forecast { readings_ignore_loose_cards }
import ./ledger { Entry }
import ./need { bins_per_round, timetabled_trip }
import ./product { Part }
import ./scan { card_name }
import ./shift { Shift }
import ./tugger { bins_per_cart }

pub data Notice {
  // This stays the same while the advice does, even if its numbers change.
  key id: Text,
  advice: Advice,
  part: Part?,
  title: Text,
  reason: Text,
  button: Text?,
  is_about_loss: Bool = false,
}

pub fn notices(shift: Shift) -> List<Notice> { shift.advice().map(advice => notice(advice, shift)) }

fn notice(advice: Advice, shift: Shift) -> Notice {
  match advice {
    :run_from_dock(part, card, seconds_saved) => Notice {
      id: "runner",
      advice,
      part,
      title: "Send the runner with {card_name(card, part)}",
      reason: "Its {part.name} would save {minutes_text(seconds_saved)} of stopped time.",
      button: "Send {card_name(card, part)}",
    }
    :replace(card) => about_suspect(advice, shift.ledger.entries[card], "Replace", shift)
    :write_off(card) => about_suspect(advice, shift.ledger.entries[card], "Write off", shift)
    :hitch_cart => Notice {
      id: "train",
      advice,
      part: none,
      title: "The train is too short",
      reason: why_hitch(shift),
      button: "Hitch a cart",
    }
    :add(part, count, short) => about_shortage(advice, part, count, short, shift)
    :retire(part, count, spare) => about_surplus(advice, part, count, spare, shift)
  }
}

fn about_shortage(advice: Advice, part: Part, to_add: Int, short: Int, shift: Shift) -> Notice {
  var reason = why_resize(part, shift)
  if to_add < short {
    reason.add(" Retiring cards' bins are taking up room on the rack.")
  }

  Notice {
    id: part.name,
    advice,
    part,
    title: "{part.label}: {short.with_noun("card", "cards")} short",
    reason,
    button: if to_add > 0 { "Add {to_add}" } else { none },
  }
}

fn about_surplus(advice: Advice, part: Part, to_retire: Int, spare: Int, shift: Shift) -> Notice {
  kept = spare - to_retire
  harm = "retiring {if kept == 1 { "it" } else { "them" }} would add stopped time to the forecast."
  if to_retire == 0 {
    return Notice {
      id: part.name,
      advice,
      part,
      title: "{part.label}: keeping {kept.with_noun("card", "cards")}",
      reason: "It has {kept} beyond its need, but {harm}",
      button: none,
    }
  }

  var reason = why_resize(part, shift)
  if kept > 0 { reason.add(" Keeping {kept} more, since {harm}") }
  Notice {
    id: part.name,
    advice,
    part,
    title: "{part.label}: {to_retire.with_noun("card", "cards")} to spare",
    reason,
    button: "Retire {to_retire}",
  }
}

fn about_suspect(advice: Advice, entry: Entry, verb: Str, shift: Shift) -> Notice {
  var reason =
    "Last scanned {entry.last.place.label.lower_ascii()} at {time_text(entry.last.time)}."
  if may_be_late(entry, shift) {
    reason.add(" The tugger was held up, so it may only be late.")
  }

  if advice is :write_off(_) { reason.add(" There are enough without it.") }
  Notice {
    id: entry.name(),
    advice,
    part: entry.last.part,
    title: "Card {entry.name()} may be lost",
    reason,
    button: "{verb} {entry.name()}",
    is_about_loss: true,
  }
}

// Whether it waits for the tugger, and wouldn't be overdue if there had been no hold-up.
fn may_be_late(entry: Entry, shift: Shift) -> Bool {
  entry.last.place != :store
    and not entry.is_suspect(shift.now() - shift.held_since(entry.last.time))
}

fn why_hitch(shift: Shift) -> Text {
  tugger = shift.tugger()
  if tugger.left_behind > 0 {
    return "It left {tugger.left_behind.with_noun("bin", "bins")} on the dock."
  }

  load = bins_per_round(shift.plan(), shift.now())
  "The plan calls for {load.to_fixed(1)} bins a round, and it holds {tugger.carts * bins_per_cart}."
}

fn why_resize(part: Part, shift: Shift) -> Text {
  need = shift.need_for(part)
  use = "Up to {need.hourly_use} an hour, in the {need.busiest.label} mix."
  if need.planned_trip == timetabled_trip { return use }
  "{use} A recent trip was slow, so this allows {minutes_text(need.planned_trip)}."
}

// All that the console advises and predicts is the same, whether or not a card has been dropped.
pub proof fn drops_are_unseen(dropped: Shift, kept: Shift, part: Part) {
  require dropped.looks_like(kept)

  claim if notices(dropped) returns said and notices(kept) returns also_said { said == also_said }
  claim dropped.need_for(part) == kept.need_for(part)
  claim dropped.dispatch_for(part) == kept.dispatch_for(part)
  claim if dropped.forecast() returns forecast and kept.forecast() returns other {
    forecast == other
  }

  readings_ignore_loose_cards(dropped.true_floor(), kept.true_floor())
}
