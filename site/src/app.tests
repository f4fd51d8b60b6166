import test_tabs { BrowserTab, css, open_tab, role, wait }
import ./views/helpers { press_slowly, skip_rounds }

with test_tabs

test "the clock runs at the chosen speed, and only while the shift is playing" {
  tab = open_tab("/")
  tab.set_frame_rate(10)
  wait(2s)
  expect tab.texts(css("time")) == ["06:00"]
  tab.click("Start")

  // A quarter of a second takes it to the middle of a minute, clear of any rounding to frames.
  wait(250ms)
  wait(5s)
  expect tab.texts(css("time")) == ["06:10"]
  tab.click("Fast")
  wait(2s)
  expect tab.texts(css("time")) == ["06:26"]
  tab.click("Pause")
  wait(2s)
  expect tab.texts(css("time")) == ["06:26"]
}

test "a new shift starts at six, paused" {
  tab = open_tab("/")
  tab.click("Skip 20 min")
  expect tab.texts(css("time")) == ["06:20"]
  tab.click("Resume")
  tab.type("Shift", "Just in case")
  tab.click("Abandon it")
  wait(1s)
  expect tab.texts(css("time")) == ["06:00"] and tab.is_visible("Start")
  expect tab.count(css(".token")) == 41
}

test "the keys do what the help says, and opening it pauses the shift" {
  tab = open_tab("/")
  tab.press("s")
  expect tab.texts(css("time")) == ["06:20"]
  tab.press("3")
  expect tab.texts(css("[aria-pressed=true]")) == ["Fast"]
  tab.press("p")
  expect tab.is_visible("Pause")
  tab.click("How it works")
  expect tab.has_text(css(".help"), "goes unseen for over 22 min")
  expect tab.has_text(
    css(".help"),
    "he can go again 8 min after he set off. He has 6 runs a shift.",
  )
  expect tab.has_text(css(".help"), "no bin on the dock, he picks one from the shelves")
  tab.click("Close")
  expect tab.is_visible("Resume") and tab.count(css(".help")) == 0
}

test "the page fits a phone" {
  tab = open_tab("/")
  tab.resize(390, 800)
  skip_rounds(tab, 3)
  expect not tab.overflows_horizontally(css("html"))
}

test "pressing things at random never breaks the page" {
  set_time_limit(120s)
  tab = open_tab("/")
  tab.set_frame_rate(4)
  tab.run_random_steps(60)
}

fn minute_of(time: Str) -> Int {
  (hours, minutes) = (time[..2].to_int(), time[3..5].to_int())
  60 * (hours else panic("no hours")) + (minutes else panic("no minutes"))
}

test "all through a shift, the clock, the countdown, the log and the chart agree on the time" {
  set_time_limit(120s)
  tab = open_tab("/")
  var countdowns = 0
  for _ in 0..23 {
    tab.click("Skip 20 min")
    (_, some(warning)) = tab.texts(css(".headline"))[0].cut_text("will starve at ") else continue
    left = minute_of(warning) - minute_of(tab.texts(css("time"))[0])
    expect warning[5..] == (if left == 0 { ", within a minute" } else { ", in {left} min" })
    countdowns += 1
  }

  stops = tab.texts(css(".logbook li")).filter(line => line.contains("The line stops"))
  expect countdowns > 5 and stops.size > 5
  for line in stops {
    expect tab.count(css(".history .stop[data-tip^='{line[..5]}']")) > 0
  }
}

test "S skips ahead after a shift has been chosen, and doesn't pick the one that starts with S" {
  tab = open_tab("/")
  tab.type("Shift", "The fleet order")
  tab.press_in("Shift", "s")
  expect tab.value("Shift") == "fleet" and tab.texts(css("time")) == ["06:20"]
}

test "the keys work whichever kind of control has the focus" {
  tab = open_tab("/")
  controls = [
    "Shift", "Start over", "Slow", "Mix at 09:00", "Reveal lost cards", "Make trouble",
    "Follow the advice for me", "Add a Wheels card", "Filter by Part",
  ]
  for control in controls {
    tab.press_in(control, "p")
    expect tab.is_visible("Pause")
    tab.press_in(control, "p")
    expect not tab.is_visible("Pause")
  }
}

test "a shift that she has begun isn't thrown away unless she agrees" {
  tab = open_tab("/")
  skip_rounds(tab, 3)
  tab.press_in("Shift", "down")
  expect tab.texts(css("time")) == ["07:00"]
  tab.click("Keep it")
  expect tab.texts(css("time")) == ["07:00"] and tab.value("Shift") == "rush"

  tab.click("Start over")
  tab.click("Abandon it")
  expect tab.texts(css("time")) == ["06:00"]
}

test "orders that she gave before the start are worth asking about, and an untouched shift isn't" {
  tab = open_tab("/")
  tab.type("Shift", "The fleet order")
  tab.click("Start over")
  expect tab.count(css("dialog")) == 0
  tab.type("Mix at 12:00", "Commuter")
  tab.click("Start over")
  expect tab.count(css("dialog")) == 1 and tab.value("Mix at 12:00") == "commuter"
}

// The tooltip that shows when Tab brings the focus to the target.
fn tip_by_keyboard(tab: BrowserTab, target: Str) -> List<Text> {
  tab.focus(target)
  tab.press("shift+tab")
  tab.press("tab")
  expect tab.is_focused(target)
  wait(1s)
  tab.texts(role(:tooltip))
}

test "the figures and reasons that are in tooltips can be read without a mouse" {
  tab = open_tab("/")
  tab.click("Skip 20 min")
  tab.click("Retire a Crates card")
  expect tip_by_keyboard(tab, css(".marker.advised")) == ["Console: 0 min stopped, 12.4 bins"]
  expect tip_by_keyboard(tab, css(".hour:first-child .shares"))
    == ["In every ten bikes: 7 city, 2 electric, 1 cargo"]
  expect tip_by_keyboard(tab, "Retire a Crates card") == ["A part keeps its last card"]
  expect tip_by_keyboard(tab, "Reveal lost cards")
    == ["The console can't see them, even while you can"]
  expect tip_by_keyboard(tab, css("tr:has([data-card=W1]) .legs"))[0]
    .contains("With the driver: 13.0 min")
}

test "everything that has a tooltip can take the focus" {
  tab = open_tab("/")
  skip_rounds(tab, 4)
  tab.click("Retire a Crates card")
  for _ in 0..7 { tab.click("Add a Motors card") }

  // A label shares its field's tip, and the log has what the chart's stops say.
  reachable = "button:enabled, input, [tabindex='0'], label:has(input[data-tip]), .history .stop"
  expect tab.count(css("[data-tip]")) > 40
  expect tab.count(css("[data-tip]:not({reachable})")) == 0
}

test "the example in README.md runs as it's shown" {
  set_time_limit(120s)
  tab = open_tab("/")
  skip_rounds(tab, 2)
  expect tab.is_visible("Panniers will starve at 07:01, in 21 min")
  expect tab.is_visible("Card P14 may be lost")
  press_slowly(tab, ["Replace P14"])
  expect tab.is_visible(css(".part-panniers .count span", text: "6 circulating"))
  press_slowly(tab, ["Skip 20 min"])
  expect tab.is_visible("Motors: 3 cards short") and tab.is_visible("Batteries: 2 cards short")
  press_slowly(tab, ["Add 3", "Add 2", "Skip 20 min"])
  expect tab.is_visible("Send the runner with P12")
  press_slowly(tab, ["Send P12"])
  expect tab.is_visible("Every station is supplied for 90 min")
  tab.click("Follow the advice for me")
  skip_rounds(tab, 20)
  expect tab.texts(css(".report h2")) == ["Leaner, but it cost you"]
  expect tab.texts(css(".results b"))[..4] == ["3", "14.9", "0", "15.0"]
}
