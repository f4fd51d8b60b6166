import test_tabs { css, open_tab, wait }
import ./helpers { skip_rounds }

with test_tabs

test "the clock stops at two, and a shift left alone is reported as doing nothing" {
  set_time_limit(120s)
  tab = open_tab("/")
  tab.type("Shift", "Just in case")
  skip_rounds(tab, 23)
  tab.set_frame_rate(4)
  tab.click("Fast")
  tab.click("Resume")
  wait(4s)
  expect tab.texts(css("time")) == ["14:00"]
  expect tab.texts(css(".report h2")) == ["The console would have done better"]
  tip = tab.texts(css(".report hgroup p"))[0]
  expect tip.contains("stock") and tip.contains("spare cards") and not tip.contains("warn")
  figures = tab.texts(css(".results b"))
  expect figures[..2] == ["0", "33.5"]
    and figures[4..] == figures[..2]
    and figures[2..4] != figures[..2]
  expect tab.texts(css(".results .muted")) == ["0 of 6 runs used", "2 of 6 runs used"]

  tab.click("Look around")
  for control in ["Resume", "Skip 20 min", "Add a Wheels card", "Remove a cart", "Make trouble"] {
    expect tab.is_disabled(control)
  }

  expect tab.is_disabled("Send the runner for Wheels")
  expect tab.texts(css(".runner small")) == List.filled(5, "The shift is over")

  tab.click("See the report")
  tab.click("Next shift")
  expect tab.texts(css("time")) == ["06:00"] and tab.texts(css(".briefing h2")) == ["Surprise me"]
  expect tab.value("Shift") == "surprise"
}

test "following the console all shift draws level with it, and trying again starts afresh" {
  set_time_limit(120s)
  tab = open_tab("/")
  tab.click("Follow the advice for me")
  skip_rounds(tab, 24)
  expect tab.texts(css(".report h2")) == ["Level with the console"]
  expect tab.texts(css(".results b")) == ["0", "15.0", "0", "15.0", "158", "12.4"]
  expect tab.texts(css(".results .muted")) == ["2 of 6 runs used", "2 of 6 runs used"]
  tab.click("Try again")
  expect tab.texts(css(".score b")) == ["0", "12.0"]
    and not tab.is_checked("Follow the advice for me")
}

test "The electric rush, left alone, is leaner than the console and stops for longer" {
  set_time_limit(120s)
  tab = open_tab("/")
  skip_rounds(tab, 24)
  expect tab.texts(css(".report h2")) == ["Leaner, but it cost you"]
  expect tab.texts(css(".results b"))[..4] == ["158", "12.4", "0", "15.0"]
}

test "an early cart and the console's own advice beat the console" {
  set_time_limit(120s)
  tab = open_tab("/")
  tab.click("Add a cart")
  tab.click("Follow the advice for me")
  skip_rounds(tab, 24)
  expect tab.texts(css(".report h2")) == ["You beat the console"]
  expect tab.texts(css(".results b"))[..2] == ["0", "14.6"]
  expect tab.texts(css(".results .muted"))[0] == "1 of 6 runs used"
}
