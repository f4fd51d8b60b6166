import test_tabs { css, open_tab }

with test_tabs

test "the census counts each card once, where the picture shows it" {
  tab = open_tab("/")
  expect tab.texts(css(".census > *")) == [
    "19 cards issued", "4 in the post", "3 with the driver", "4 on the train", "8 at the station",
  ]
  expect tab.texts(css(".token[data-place=post]")) == ["B11", "P14", "P15", "C19"]
  expect tab.count(css(".token[data-place=pouch]")) == 3
  expect tab.count(css(".token[data-place=train] .bin")) == 4
  expect tab.count(css(".token[data-place=rack] .bin")) == 8
}

test "a dropped card vanishes, and the console learns of it only when its scan is overdue" {
  tab = open_tab("/")
  tab.type("Shift", "The fleet order")
  (census, cards) = (tab.texts(css(".census > *")), tab.count(css(".token")))
  tab.click("Make trouble")
  tab.click("Drop a Wheels card")
  expect tab.count(css(".token")) == cards - 1
  tab.click("Reveal lost cards")
  expect tab.count(css(".token.part-wheels[data-place=lost]")) == 1
  expect tab.texts(css(".census > *")) == census and tab.count(css(".advice .missing")) == 0

  for _ in 0..2 { tab.click("Skip 20 min") }
  expect tab.is_visible("1 missing") and tab.count(css(".advice .missing")) == 1
  tab.click("Make trouble")
  tab.click("Sweep up the lost cards")
  expect not tab.is_visible("1 missing") and tab.count(css(".advice .missing")) == 0
}

test "a blocked aisle makes cards overdue that aren't lost, and the console says why" {
  tab = open_tab("/")
  tab.type("Shift", "Just in case")
  tab.click("Reveal lost cards")
  tab.click("Make trouble")
  tab.click("Block the aisle for 15 min")
  expect tab.is_visible("Held up in the aisle") and tab.count(css(".barrier")) == 1
  tab.click("Skip 20 min")
  expect tab.count(css(".barrier")) == 0
  expect tab.has_text(css(".advice"), "The tugger was held up, so it may only be late.")
  expect tab.count(css(".token[data-place=lost]")) == 0
}
