import test_tabs { css, open_tab, wait }
import ./helpers { open_crowded_dock, play_until, skip_rounds }

with test_tabs

test "each tile shows its cards, its need and the sum behind that" {
  tab = open_tab("/")
  expect tab.texts(css(".tile .count b")) == ["5", "5", "3", "3", "3", "3", "6", "6", "2", "2"]
  expect tab.texts(css(".part-wheels .sum")) == ["126/h × 40 min ÷ 24 a bin + 1"]

  // At seven, the electric rush is an hour away, and a card for panniers has gone missing.
  skip_rounds(tab, 3)
  expect tab.texts(css(".part-motors .count b")) == ["3", "6"]
  expect tab.texts(css(".part-motors .sum")) == ["54/h × 40 min ÷ 8 a bin + 1"]
  expect tab.count(css(".part-motors .pips .wanted")) == 3
  expect tab.texts(css(".part-panniers .count b")) == ["5", "6"]
  expect tab.count(css(".part-panniers .pips .overdue")) == 1
}

test "after a slow trip, a tile's need is what its sum comes to" {
  tab = open_tab("/")
  tab.type("Shift", "The fleet order")
  tab.click("Remove a cart")
  skip_rounds(tab, 5)
  expect tab.texts(css(".part-batteries .sum")) == ["78/h × 54 min ÷ 10 a bin + 1"]
  expect tab.texts(css(".part-batteries .count b")) == ["5", "9"]
  expect tab.attribute(css(".part-batteries .sum"), "data-tip")?.contains("8 bins of 10") == true
  expect tab.texts(css(".advice .part-batteries button")) == ["Send B10", "Add 4"]
}

fn work_out(sum: Str) -> Int {
  numbers = sum.replace("/h", "").words().list().filter_map(word => word.to_int())
  [hourly, minutes, bin_size, open] = numbers else panic("not a tile's sum")
  (hourly * minutes).ceil_div(60 * bin_size) + open
}

test "all through a shift with a short train, each tile's sum comes to the need beside it" {
  set_time_limit(120s)
  tab = open_tab("/")
  tab.type("Shift", each("The electric rush", "The fleet order"))
  tab.click("Remove a cart")
  for _ in 0..23 {
    tab.click("Skip 20 min")
    expect tab.texts(css(".tile .count span:last-child"))
      == tab.texts(css(".tile .sum")).map(sum => "needs {work_out(sum)}")
  }
}

test "a new card appears at the supermarket, until the rack would be full" {
  tab = open_tab("/")
  for _ in 0..4 { tab.click("Add a Panniers card") }
  expect tab.texts(css(".token[data-place=store]")) == ["P20", "P21", "P22", "P23"]
  expect tab.texts(css(".part-panniers .count b")) == ["10", "6"]
  expect tab.count(css(".part-panniers .pips .spare")) == 4
  expect tab.is_disabled("Add a Panniers card")
}

test "retired cards stay until their bins are empty, and the last card can't be retired" {
  tab = open_tab("/")
  for _ in 0..2 { tab.click("Retire a Motors card") }
  expect tab.is_disabled("Retire a Motors card")
  expect tab.texts(css(".part-motors .count b")) == ["1", "3"]
  expect tab.texts(css(".token.retiring")) == ["M8", "M6"]

  // M8 was loose, so it goes at the supermarket. M6 has eight motors, which last for 27 minutes.
  tab.click("Skip 20 min")
  expect tab.texts(css(".token.retiring[data-place=rack]")) == ["M6"]
  expect tab.count(css(".token.part-motors")) == 2
  tab.click("Skip 20 min")
  expect tab.texts(css(".token.part-motors")) == ["M7"]
}

test "a tile's stock and round trip agree with the racks and the table of cards" {
  tab = open_tab("/")
  expect tab.texts(css(".tile dl div:first-child dd")) == ["62", "15", "6", "6", "4"]

  // Crates start at four, and one is used at 06:05. The top is five, just after the 06:26 delivery.
  graph = tab.attribute(css(".part-crates .line"), "d") else ""
  expect graph.starts_with("M0.0 8.8L2.0 8.8L4.0 8.8L6.0 8.8L8.0 8.8L10.0 15.6")

  // B9 has six batteries of ten, so its bin is drawn six tenths full.
  level = tab.attribute(css(".token.part-batteries[data-place=rack] .level"), "height")
  expect level == "9.6"

  // It's also the only card for batteries that has been all the way round.
  expect tab.texts(css("tr:has(.part-batteries) .trip span")) == ["23 min"]
  expect tab.texts(css(".tile.part-batteries dd")) == ["6", "23 min", "0 min"]
}

test "the station that's predicted to starve does so, at the time given" {
  tab = open_tab("/")
  skip_rounds(tab, 4)
  expect tab.texts(css(".headline")) == ["Motors will starve at 08:14, in 54 min"]
  expect tab.texts(css(".verdict.danger")) == ["Will starve at 08:14"]

  // The graph has two units to a minute, and the stop comes 54 minutes from now.
  expect tab.attribute(css(".part-motors .starving"), "d") == "M108.0 0V37"

  skip_rounds(tab, 2)
  tab.set_frame_rate(10)
  tab.click("Fast")
  tab.click("Resume")
  wait(2.1s)
  tab.click("Pause")
  expect tab.texts(css(".logbook .tone-bad span"))[0] == "08:14"
  expect tab.texts(css(".headline")) == ["The line is stopped for motors"]
  expect tab.texts(css(".station.starved .name")) == ["Motors"]
  expect tab.texts(css(".part-motors .verdict")) == ["Starved now"]

  // The tugger brings motors at 08:20. Panniers ran out for three minutes at 07:01.
  tab.click("Resume")
  wait(1s)
  expect tab.texts(css(".tile dl div:last-child dd"))
    == ["0 min", "6 min", "0 min", "3 min", "0 min"]
}

test "a tile sends the runner, or says why it can't, and the console says when he's back" {
  tab = open_crowded_dock()
  expect tab.texts(css(".runs > *")) == ["Runner: 6 runs left", "At the dock"]
  expect tab.texts(css(".part-wheels .runner small")) == ["No bin to take, no card to fill"]
  expect tab.is_disabled("Send the runner for Wheels")
  expect tab.texts(css(".part-panniers .runner small")) == ["He'd take P12"]

  tab.click("Send the runner for Panniers")
  expect tab.texts(css(".runs > *")) == ["Runner: 5 runs left", "Out, and back at 07:28"]
  expect tab.texts(css(".runner small")) == List.filled(5, "He's out until 07:28")
  expect tab.is_disabled("Send the runner for Panniers")
  expect tab.texts(css(".headline")) == ["Every station is supplied for 90 min"]
  expect tab.has_text(css(".score"), "bins, 17 now")

  // The three minutes that it has starved were at 07:01.
  play_until(tab, "07:24")
  expect tab.texts(css(".tile.part-panniers dd")) == ["15", "32 min", "3 min"]
  expect tab.has_text(css(".logbook li:first-child"), "The runner delivers P12 to its rack.")

  play_until(tab, "07:28")
  expect tab.texts(css(".runs > *")) == ["Runner: 5 runs left", "At the dock"]
  tab.click("Send the runner for Panniers")
  expect tab.texts(css(".token[data-place=runner]")) == ["P16"]
}

test "with an empty dock, the button and the log say that his bin is from the shelves" {
  tab = open_tab("/")
  expect tab.is_disabled("Send the runner for Crates")
  tab.click("Add a Crates card")
  expect tab.texts(css(".runner small"))
    == List<Text>.filled(4, "No bin to take, no card to fill") + ["He'd take C20 from the shelves"]
  expect tab.has_text(css(".score"), "bins, 12 now")

  tab.click("Send the runner for Crates")
  expect tab.texts(css(".logbook li"))[0] == "06:00 The runner sets off with C20 from the shelves."
  expect tab.texts(css(".runs > *")) == ["Runner: 5 runs left", "Out, and back at 06:08"]
  expect tab.texts(css(".token[data-place=runner]:has(.bin)")) == ["C20"]
  expect tab.has_text(css(".score"), "bins, 13 now")
  play_until(tab, "06:04")
  expect tab.texts(css(".tile.part-crates dd"))[0] == "8"
}

test "after six runs the buttons say that none is left, and starting over gives six again" {
  set_time_limit(120s)
  tab = open_tab("/")
  for run in 0..7 {
    if run > 0 { play_until(tab, "06:{(8 * run).zero_pad(2)}") }
    tab.click("Add a Crates card")
    play_until(tab, "06:{(8 * run + 1).zero_pad(2)}")
    if run < 6 { tab.click("Send the runner for Crates") }
  }

  expect tab.texts(css(".runner small")) == List.filled(5, "No run is left")
  expect tab.is_disabled("Send the runner for Crates")
  expect tab.texts(css(".runs strong")) == ["Runner: 0 runs left"]
  tab.click("Start over")
  tab.click("Abandon it")
  expect tab.texts(css(".runs strong")) == ["Runner: 6 runs left"]
}
