import test_tabs { BrowserTab, css, open_tab }
import ../clock { at }
import ../helpers { run_until, rush_at }
import ./helpers as page_helpers { make_trouble, skip_rounds }

with test_tabs

fn tip(tab: BrowserTab, kind: Str) -> Text {
  tab.attribute(css(".marker.{kind}"), "data-tip") else panic("no tip")
}

fn number(tab: BrowserTab, name: Str) -> F64 {
  tab.attribute(css(".history .stop"), name)?.to_float() else panic("no {name}")
}

test "a marker stands where its figures say, against the axes' own labels" {
  tab = open_tab("/")

  // Twelve of the cards are on bins, and the axes run to 40 bins and 10 minutes.
  expect tab.texts(css(".tradeoff .mark")) == ["0", "2", "4", "6", "8", "10"]
  expect tip(tab, "yours") == "You: 0 min stopped, 12.0 bins"
  expect tab.attribute(css(".marker.yours"), "transform") == "translate(188.8 240.0)"
  expect tab.texts(css(".marker text")) == ["−1", "±0", "+1", "+2", "+3", "+4"]
}

test "the score and both charts show the shift that was played" {
  tab = open_tab("/")
  skip_rounds(tab, 9)
  shift = rush_at(at(9, 0))
  (minutes, bins) =
    ((shift.tally.stopped_seconds() + 59) / 60, shift.tally.average_bins().to_fixed(1))

  expect minutes > 0 and tab.texts(css(".score b")) == ["{minutes}", bins]
  expect tip(tab, "yours") == "You: {minutes} min stopped, {bins} bins"
  expect tip(tab, "advised") != "Console: {minutes} min stopped, {bins} bins"
  expect tab.count(css(".history .stop")) == shift.tally.stops.size

  // Three hours are three eighths of the way across, and the axis runs to 25 bins.
  expect tab.texts(css(".history .mark")).last() == "25"
  last_y = 240.0 - 214.0 * F64(shift.true_floor().deck.bins_on_floor()) / 25.0
  path = tab.attribute(css(".stock.yours"), "d") else ""
  expect path.ends_with("L226.0 {last_y.to_fixed(1)}")
  expect tab.has_text(css(".score"), "bins, {shift.true_floor().deck.bins_on_floor()} now")

  var advised = rush_at(at(6, 0))
  advised.set_automatic(true)
  run_until(edit advised, at(9, 0))
  advised_y = 240.0 - 214.0 * F64(advised.true_floor().deck.bins_on_floor()) / 25.0
  advised_path = tab.attribute(css(".stock.advised"), "d") else ""
  expect advised_path != path and advised_path.ends_with("L226.0 {advised_y.to_fixed(1)}")
}

test "a stop is drawn at its time, as wide as it was long" {
  tab = open_tab("/")
  skip_rounds(tab, 4)
  expect tab.attribute(css(".history .stop"), "data-tip") == "07:01: 3 min for panniers"

  // The axis starts at 40, and has 496 units for 480 minutes.
  (x, wide) = (number(tab, "x"), number(tab, "width"))
  expect [x - 40.0, wide].map(units => (units * 480.0 / 496.0).round()) == [61.0, 3.0]
}

test "the rivals meet the same trouble, so following the console matches its marker" {
  tab = open_tab("/")
  tab.click("Follow the advice for me")
  tab.type("Mix at 07:00", "Fleet")
  make_trouble(tab, "Block the aisle for 15 min")
  skip_rounds(tab, 6)
  expect tip(tab, "yours").replace("You", "Console") == tip(tab, "advised")
}

test "a stop has the same time on the chart as in the log" {
  tab = open_tab("/")
  skip_rounds(tab, 7)
  expect tab.texts(css(".logbook .tone-bad span"))[0] == "08:14"
  expect tab.attribute(css(".history .stop:last-of-type"), "data-tip") == "08:14: 6 min for motors"
}
