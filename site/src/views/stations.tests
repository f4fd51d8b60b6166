import test_tabs { css, open_tab }

with test_tabs

test "each tile shows its cards, its need and the sum behind that" {
  tab = open_tab("/")
  expect tab.texts(css(".tile .count b")) == ["5", "5", "3", "3", "3", "3", "6", "6", "2", "2"]
  expect tab.texts(css(".part-wheels .sum")) == ["126/h × 40 min ÷ 24 a bin + 1"]

  // At seven, the electric rush is an hour away, and a card for panniers has gone missing.
  for _ in 0..3 { tab.click("Skip 20 min") }
  expect tab.texts(css(".part-motors .count b")) == ["3", "6"]
  expect tab.texts(css(".part-motors .sum")) == ["54/h × 40 min ÷ 8 a bin + 1"]
  expect tab.count(css(".part-motors .pips .wanted")) == 3
  expect tab.texts(css(".part-panniers .count b")) == ["5", "6"]
  expect tab.count(css(".part-panniers .pips .overdue")) == 1
}

test "a new card appears at the supermarket, until the rack would be full" {
  tab = open_tab("/")
  for _ in 0..4 { tab.click("Add a Panniers card") }
  expect tab.texts(css(".token[data-place=store]")) == ["P20", "P21", "P22", "P23"]
  expect tab.texts(css(".part-panniers .count b")) == ["10", "6"]
  expect tab.count(css(".part-panniers .pips .spare")) == 4
  expect tab.is_disabled("Add a Panniers card")
}

test "retired cards stay until their bins are empty, and the last card can't be retired" {
  tab = open_tab("/")
  for _ in 0..2 { tab.click("Retire a Motors card") }
  expect tab.is_disabled("Retire a Motors card")
  expect tab.texts(css(".part-motors .count b")) == ["1", "3"]
  expect tab.texts(css(".token.retiring")) == ["M8", "M6"]

  // M8 was loose, so it goes at the supermarket. M6 has eight motors, which last for 27 minutes.
  tab.click("Skip 20 min")
  expect tab.texts(css(".token.retiring[data-place=rack]")) == ["M6"]
  expect tab.count(css(".token.part-motors")) == 2
  tab.click("Skip 20 min")
  expect tab.texts(css(".token.part-motors")) == ["M7"]
}
