import test_tabs { BrowserTab, css, open_tab }
import ./helpers { make_trouble, open_crowded_dock, skip_rounds }

with test_tabs

fn cells(tab: BrowserTab, card: Str) -> List<Text> {
  tab.texts(css("tr:has([data-card={card}]) td"))
}

test "a card's row has its last scan, and its last trip split into legs" {
  tab = open_tab("/")
  expect cells(tab, "W1")[..5] == ["W1", "Wheels", "Circulating", "With the driver", "05:58"]

  // W1 is dropped off at 06:11, loaded at 06:15 and delivered at 06:18.
  tab.click("Skip 20 min")
  expect cells(tab, "W1")[3..5] == ["At the station", "06:18"]
  tip = tab.attribute(css("tr:has([data-card=W1]) .legs"), "data-tip") else ""
  legs = tip.split_text(" · ").list()
  expect legs.size == 5
  expect [legs[1], legs[4]] == ["With the driver: 13.0 min", "On the train: 3.0 min"]
}

test "a trip that the runner finished has his leg" {
  tab = open_crowded_dock()
  tab.click("Send the runner for Panniers")
  expect cells(tab, "P12")[2..5] == ["Circulating", "With the runner", "07:20"]
  tab.click("Skip 20 min")
  expect cells(tab, "P12")[3..] == ["At the station", "07:24", "33 min"]
  tip = tab.attribute(css("tr:has([data-card=P12]) .legs"), "data-tip") else ""
  expect tip.ends_with(" · With the runner: 4.0 min")
  expect tab.texts(css(".legend .leg-runner")) == ["With the runner"]
}

test "a lost card is overdue, and is written off once it has been replaced" {
  tab = open_tab("/")
  skip_rounds(tab, 2)
  expect cells(tab, "P14")[2..5] == ["Overdue", "With the driver", "06:04"]
  tab.click("Replace P14")
  expect cells(tab, "P14")[2] == "Written off"
  expect cells(tab, "P20")[2..] == ["Circulating", "At the supermarket", "06:40", "None yet"]
}

test "a retired card is listed as retiring until it leaves" {
  tab = open_tab("/")
  tab.click("Retire a Wheels card")
  expect cells(tab, "W1")[2] == "Retiring"
  tab.click("Skip 20 min")
  expect cells(tab, "W1")[2..5] == ["Retired", "Retired", "06:11"]
}

test "no cell is cut short" {
  tab = open_tab("/")
  skip_rounds(tab, 2)
  tab.click("Replace P14")
  for card in ["W1", "M6", "B9", "P14", "C19", "P20"] {
    for column in 1..=6 {
      expect not tab.overflows_horizontally(
        css("tr:has([data-card={card}]) td:nth-child({column})")
      )
    }
  }
}

test "the trip on which a card was lost is in the table, but its tile leaves it out" {
  tab = open_tab("/")
  skip_rounds(tab, 2)
  make_trouble(tab, "Sweep up the lost cards")
  expect tab.texts(css(".logbook li"))[0] == "06:40 P14 turns up."
  skip_rounds(tab, 2)
  expect cells(tab, "P14")[5] == "73 min"
  expect tab.texts(css(".tile.part-panniers dd"))[1] == "32 min"
  expect tab.texts(css(".part-panniers .sum")) == ["42/h × 40 min ÷ 6 a bin + 1"]
}

test "the Status filter counts each status, and leaves only the rows of the one that's chosen" {
  tab = open_tab("/")
  skip_rounds(tab, 2)
  tab.click("Filter by Status")
  expect tab.texts(css(".ledger [popover]")) == ["Circulating 18 Overdue 1"]
  tab.click("Overdue")
  expect tab.texts(css(".ledger [data-card]")) == ["P14"]
}
