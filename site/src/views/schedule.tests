import test_tabs { css, open_tab }
import ./helpers { skip_rounds }

with test_tabs

test "changing a coming hour's mix changes what the parts need" {
  tab = open_tab("/")
  expect tab.value("Mix at 08:00") == "electric"
  tab.type("Mix at 07:00", "Fleet")
  expect tab.texts(css(".part-crates .count b")) == ["2", "6"]
  expect tab.is_visible("The plan calls for 9.8 bins a round, and it holds 8.")
  expect tab.attribute(css(".hour:nth-child(2) .shares"), "data-tip")
    == "In every ten bikes: 2 city, 3 electric, 5 cargo"
  tab.click("Hitch a cart")
  expect tab.is_visible("5 carts from its next round")
}

test "an hour that has passed can't be changed" {
  tab = open_tab("/")
  skip_rounds(tab, 3)
  expect tab.is_disabled("Mix at 06:00") and not tab.is_disabled("Mix at 07:00")
  expect tab.texts(css(".hour.current span")) == ["07:00"]
}

test "the time gone and each stop are marked along the plan" {
  tab = open_tab("/")
  skip_rounds(tab, 6)
  bar = tab.bounding_box(css(".progress"))
  (elapsed, stop) = (tab.bounding_box(css(".elapsed")), tab.bounding_box(css(".progress .stop")))

  // Panniers ran out for three minutes at 07:01, and the bar is 480 minutes long.
  minutes = [elapsed.width, stop.x - bar.x, stop.width].map(x => (480.0 * x / bar.width).round())
  expect minutes == [120.0, 61.0, 3.0]
}
