// The buttons that she presses again and again have to stay where they are.
import test_tabs { BoundingBox, BrowserTab, css, open_blank_tab, wait }

with test_tabs

fn open_at(width: Int, height: Int, is_touch: Bool = false) -> BrowserTab {
  tab = open_blank_tab()
  if is_touch { tab.add_touch_screen() }
  tab.resize(width, height)
  tab.visit("/")
  tab
}

// Scrolls the page until the target's top is this far down the window.
fn scroll_to(tab: BrowserTab, target: Str, y: F64) {
  tab.hover(target)
  tab.scroll_by(target, 0.0, tab.bounding_box(target).y - y)
  wait(1s)
}

fn buttons(tab: BrowserTab) -> List<BoundingBox> {
  tab.bounding_boxes(css(".tile button, .train button, .console [role=switch]"))
}

test "a second press in the same spot retires a second card, and doesn't turn the switch on" {
  (width, height, is_touch) = each((1024, 768, false), (390, 844, true))
  tab = open_at(width, height, is_touch: is_touch)
  tab.type("Shift", "Just in case")
  minus = "Retire a Wheels card"
  scroll_to(tab, minus, F64(height / 2))
  tab.hover(minus)
  spot = tab.bounding_box(minus)
  for _ in 0..2 {
    expect tab.bounding_box(minus) == spot
    if is_touch {
      tab.tap(minus)
    } else {
      tab.pointer_down()
      tab.pointer_up()
    }

    wait(1s)
  }

  expect tab.texts(css(".part-wheels .count b")) == ["7", "5"]
  expect not tab.is_checked("Follow the advice for me")
}

test "no button moves as The electric rush runs, with the console and the first tile in view" {
  set_time_limit(120s)
  (width, height) = each((1024, 768), (390, 844))
  tab = open_at(width, height)
  tab.set_frame_rate(4)
  tab.click("Fast")
  scroll_to(tab, css(".tile.part-wheels"), F64(height - 200))
  before = buttons(tab)
  tab.press("p")
  while tab.texts(css("time"))[0] < "09:00" {
    wait(250ms)
    expect buttons(tab) == before
  }
}
