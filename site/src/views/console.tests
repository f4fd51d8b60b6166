import test_tabs { BrowserTab, css, open_tab, wait }
import ./helpers { make_trouble, open_crowded_dock, skip_rounds }

with test_tabs

fn advice(tab: BrowserTab) -> List<Text> { tab.texts(css(".advice li strong")) }

fn reason_for(tab: BrowserTab, title: Str) -> Text {
  row = advice(tab).find(title) else panic("no such advice")
  tab.texts(css(".advice li small"))[row]
}

test "the briefing gives way to a calm console" {
  tab = open_tab("/")
  expect tab.texts(css(".briefing h2")) == ["The electric rush"]
  skip_rounds(tab, 1)
  expect tab.count(css(".briefing")) == 0 and tab.count(css(".calm")) == 1
  expect tab.texts(css(".headline")) == ["Every station is supplied for 90 min"]
  expect tab.count(css(".standstill")) == 0
}

test "a missing card is noticed, and replacing it restores the count" {
  tab = open_tab("/")
  skip_rounds(tab, 2)
  expect advice(tab) == ["Card P14 may be lost"]
  expect tab.texts(css(".advice small")) == ["Last scanned with the driver at 06:04."]
  tab.click("Replace P14")
  expect advice(tab).is_empty()
  expect tab.texts(css(".token[data-place=store]")) == ["P20"]
  expect tab.texts(css(".part-panniers .count b")) == ["6", "6"]
}

test "a double click follows one piece of advice, and not the next as well" {
  tab = open_tab("/")
  skip_rounds(tab, 3)
  expect advice(tab)
    == ["Card P14 may be lost", "Motors: 3 cards short", "Batteries: 2 cards short"]
  tab.double_click("Add 3")
  expect advice(tab) == ["Card P14 may be lost", "Batteries: 2 cards short"]
  expect tab.texts(css(".part-motors .count b")) == ["6", "6"]
}

test "spare cards can be retired together" {
  tab = open_tab("/")
  tab.type("Shift", "Just in case")
  expect advice(tab).size == 5 and advice(tab)[0] == "Wheels: 4 cards to spare"
  tab.click(css(".advice .part-wheels button"))
  expect tab.texts(css(".part-wheels .count b")) == ["5", "5"]
  expect tab.count(css(".token.retiring")) == 4
}

// Just in case, twenty minutes after the aisle was blocked.
fn open_after_blocking(rounds_before: Int) -> BrowserTab {
  tab = open_tab("/")
  tab.type("Shift", "Just in case")
  skip_rounds(tab, rounds_before)
  make_trouble(tab, "Block the aisle for 15 min")
  skip_rounds(tab, 1)
  tab
}

test "spare cards that the forecast needs are kept, and the console says how many and why" {
  set_time_limit(120s)
  tab = open_after_blocking(19)
  expect tab.texts(css("time")) == ["12:40"]
  expect tab.texts(css(".part-motors .count b")) == ["8", "6"]
  expect tab.count(css(".advice .part-motors button")) == 0
  expect tab.texts(css(".advice .part-motors strong")) == ["Motors: keeping 2 cards"]
  expect tab.has_text(css(".advice .part-motors"), "would add stopped time to the forecast")
  for (part, count) in [("wheels", 4), ("batteries", 2), ("panniers", 6), ("crates", 5)] {
    expect tab.texts(css(".advice .part-{part} button")) == ["Retire {count}"]
  }

  // The tile's button is still her own call.
  tab.click("Retire a Motors card")
  expect tab.texts(css(".part-motors .count b")) == ["7", "6"]
}

test "if only some spare cards can go, the button retires just those" {
  set_time_limit(120s)
  tab = open_after_blocking(20)
  expect tab.texts(css("time")) == ["13:00"]
  expect tab.texts(css(".advice .part-motors button")) == ["Retire 1"]
  expect tab.has_text(css(".advice .part-motors"), "Keeping 1 more")
  tab.click(css(".advice .part-motors button"))
  expect tab.texts(css(".headline")) == ["Every station is supplied for 90 min"]
  expect tab.texts(css(".advice .part-motors strong")) == ["Motors: keeping 1 card"]
  expect tab.count(css(".advice .part-motors button")) == 0
}

test "followed advice retires more cards than were shown, once it has hitched a cart" {
  tab = open_tab("/")
  tab.type("Shift", "Just in case")
  for _ in 0..3 { tab.click("Remove a cart") }
  skip_rounds(tab, 2)
  for part in ["wheels", "batteries"] {
    expect tab.texts(css(".advice .part-{part} button")) == ["Retire 1"]
  }

  expect advice(tab).has("Motors: keeping 4 cards")

  // A second at the slow speed is 40 of the shift's.
  tab.click("Follow the advice for me")
  tab.set_frame_rate(4)
  tab.click("Slow")
  tab.click("Resume")
  wait(1s)
  tab.click("Pause")
  expect tab.texts(css("time")) == ["06:40"] and tab.is_visible("3 carts from its next round")
  expect tab.texts(css(".tile .count span:first-child b")) == ["6", "5", "5", "4", "3"]
}

test "after a short train, the reasons name the bins that it left and the trip that was slow" {
  tab = open_tab("/")
  tab.type("Shift", "The fleet order")
  tab.click("Remove a cart")
  skip_rounds(tab, 5)
  expect tab.texts(css(".train small")) == ["It set off full, and left 4 behind"]
  expect reason_for(tab, "The train is too short") == "It left 4 bins on the dock."
  expect reason_for(tab, "Batteries: 4 cards short")
    == "Up to 78 an hour, in the Fleet mix. A recent trip was slow, so this allows 54 min."
}

test "a cart joins the train on its next round" {
  tab = open_tab("/")
  expect tab.texts(css(".train strong")) == ["Train: 4 of 8 bins aboard"]
  tab.click("Add a cart")
  expect tab.is_disabled("Add a cart") and tab.is_visible("5 carts from its next round")
  expect tab.count(css(".cart")) == 4
  skip_rounds(tab, 1)
  expect tab.count(css(".cart")) == 5 and tab.is_visible("5 carts, every 20 min")
}

test "the console can follow its own advice" {
  tab = open_tab("/")
  tab.click("Follow the advice for me")
  skip_rounds(tab, 4)
  expect tab.texts(css(".part-motors .count b")) == ["6", "6"]
  expect tab.texts(css(".part-panniers .count b")) == ["6", "6"]
}

test "a missing card that isn't needed any more can be written off" {
  tab = open_tab("/")
  skip_rounds(tab, 7)
  expect advice(tab)[0] == "Card P14 may be lost"
  expect reason_for(tab, "Card P14 may be lost")
    == "Last scanned with the driver at 06:04. There are enough without it."
  tab.click("Write off P14")
  expect not advice(tab).has("Card P14 may be lost")
  expect tab.texts(css(".census b")) == ["19 cards issued"]
}

test "the log has the newest note first" {
  tab = open_tab("/")
  skip_rounds(tab, 2)
  tab.click("Add a Crates card")
  expect tab.texts(css(".logbook li span")) == ["06:40", "06:26"]
  expect tab.has_text(css(".logbook li:first-child"), "C20 is issued.")
}

test "a part that's short is said to be, and by how many, even if its rack has no room" {
  tab = open_tab("/")
  tab.type("Shift", "The fleet order")
  for _ in 0..6 { tab.click("Add a Panniers card") }
  skip_rounds(tab, 2)
  for _ in 0..9 { tab.click("Retire a Panniers card") }
  expect tab.texts(css(".part-panniers .count b")) == ["1", "4"]
  expect tab.texts(css(".advice .part-panniers strong")) == ["Panniers: 3 cards short"]
  expect tab.count(css(".advice .part-panniers button")) == 0
  expect reason_for(tab, "Panniers: 3 cards short")
    == "Up to 24 an hour, in the Balanced mix. Retiring cards' bins are taking up room on the rack."
  expect tab.attribute("Add a Panniers card", "data-tip") == "The rack has no room for more"

  // Some of the retiring cards' bins are emptied, but too few to make room for all that it needs.
  skip_rounds(tab, 1)
  expect tab.texts(css(".part-panniers .count b")) == ["1", "5"]
  expect tab.texts(css(".advice .part-panniers strong")) == ["Panniers: 4 cards short"]
  expect tab.texts(css(".advice .part-panniers button")) == ["Add 1"]
}

test "the countdown to a stop agrees with the clock" {
  tab = open_tab("/")
  skip_rounds(tab, 2)
  expect tab.texts(css("time")) == ["06:40"]
  expect tab.texts(css(".headline")) == ["Panniers will starve at 07:01, in 21 min"]
}

test "while the aisle is blocked, the forecast says that it counts on its clearing" {
  tab = open_tab("/")
  make_trouble(tab, "Block the aisle for 15 min")
  expect tab.texts(css(".headline"))
    == ["Every station is supplied for 90 min, if the aisle clears now"]
  skip_rounds(tab, 2)
  expect not tab.has_text(css(".headline"), "aisle")
  make_trouble(tab, "Block the aisle for 15 min")
  expect tab.has_text(css(".headline.warned"), " min, if the aisle clears now")
}

test "beside a warning or a stop, the console says how long the line will stand still" {
  tab = open_crowded_dock()
  expect tab.texts(css(".headline, .standstill")) == [
    "Panniers will starve at 07:38, in 18 min",
    "The line is expected to stand still for 7 of the next 90 minutes.",
  ]

  // By 07:40, two of those seven minutes have gone.
  skip_rounds(tab, 1)
  make_trouble(tab, "Block the aisle for 15 min")
  expect tab.texts(css(".headline, .standstill")) == [
    "The line is stopped for panniers",
    "The line is expected to stand still for 5 of the next 90 minutes, if the aisle clears now.",
  ]
}

test "a run is the first advice, and its button sends him" {
  tab = open_crowded_dock()
  expect advice(tab)[..2] == ["Send the runner with P12", "The train is too short"]
  expect tab.texts(css(".advice small"))[0] == "Its panniers would save 7 min of stopped time."
  tab.click("Send P12")
  expect tab.texts(css(".token[data-place=runner]")) == ["P12"]
  expect advice(tab)[0] == "The train is too short" and tab.count(css(".standstill")) == 0
}
