// The buttons that she presses again and again have to stay where they are.
import test_tabs { BoundingBox, BrowserTab, css, open_blank_tab, wait }
import ../product { Part }
import ./helpers { make_trouble }

with test_tabs

fn open_at(width: Int, height: Int, is_touch: Bool = false) -> BrowserTab {
  tab = open_blank_tab()
  if is_touch { tab.add_touch_screen() }
  tab.resize(width, height)
  tab.visit("/")
  tab
}

// Scrolls the page until the target's top is this far down the window.
fn scroll_to(tab: BrowserTab, target: Str, y: F64) {
  tab.hover(target)
  tab.scroll_by(target, 0.0, tab.bounding_box(target).y - y)
  wait(1s)
}

fn buttons(tab: BrowserTab) -> List<BoundingBox> {
  tab.bounding_boxes(css(".tile button, .train button, .console [role=switch]"))
}

test "a second press in the same spot retires a second card, and doesn't turn the switch on" {
  (width, height, is_touch) = each((1024, 768, false), (390, 844, true))
  tab = open_at(width, height, is_touch: is_touch)
  tab.type("Shift", "Just in case")
  minus = "Retire a Wheels card"
  scroll_to(tab, minus, F64(height / 2))
  tab.hover(minus)
  spot = tab.bounding_box(minus)
  for _ in 0..2 {
    expect tab.bounding_box(minus) == spot
    if is_touch {
      tab.tap(minus)
    } else {
      tab.pointer_down()
      tab.pointer_up()
    }

    wait(1s)
  }

  expect tab.texts(css(".part-wheels .count b")) == ["7", "5"]
  expect not tab.is_checked("Follow the advice for me")
}

test "no button moves as The electric rush runs, with the console and the first tile in view" {
  set_time_limit(240s)
  (width, height) = each((1024, 768), (390, 844))
  tab = open_at(width, height)
  tab.set_frame_rate(4)
  tab.click("Fast")
  scroll_to(tab, css(".tile.part-wheels"), F64(height - 200))
  before = buttons(tab)
  tab.press("p")
  while tab.texts(css("time"))[0] < "09:00" {
    wait(250ms)
    expect buttons(tab) == before
  }
}

// These include each side of the widths at which the layout changes, and the narrowest tiles.
const widths = [
  390, 430, 480, 558, 640, 700, 701, 736, 800, 801, 914, 1024, 1100, 1259, 1260, 1366, 1600,
]

// Where the buttons are on the page at each width, however far it's scrolled.
fn layouts(tab: BrowserTab) -> List<List<Text>> {
  widths.map(width => {
    tab.resize(width, 800)
    top = tab.bounding_box(css("main")).y
    buttons(tab).map(box => "{width}: {box.x.to_fixed(1)}, {(box.y - top).to_fixed(1)}")
  })
}

test "at any width, no button moves through a shift that fills the console, census and tiles" {
  set_time_limit(480s)
  tab = open_at(1024, 800, is_touch: each(false, true))
  tab.type("Shift", "The fleet order")
  before = layouts(tab)
  for _ in 0..2 { tab.click("Remove a cart") }
  for part in Part.all {
    while tab.is_enabled("Add a {part.label} card") { tab.click("Add a {part.label} card") }
  }

  for round in 0..24 {
    if round % 4 == 0 {
      make_trouble(tab, "Drop a {Part.all[round % 5].label} card")
      make_trouble(tab, "Block the aisle for 15 min")
      tab.click("Retire a Crates card")
    }

    tab.click("Skip 20 min")
    if round % 4 != 0 { continue }
    for button in ["Add a Crates card", "Send the runner for Crates"] {
      if tab.is_enabled(button) { tab.click(button) }
    }

    for i, layout in layouts(tab) { expect layout == before[i] }
  }

  tab.click("Look around")
  for i, layout in layouts(tab) { expect layout == before[i] }
}

// A browser scrolls the page to follow what's at the top of the window, if that moves.
test "no button moves in the window, whichever part of the floor or the console is at its top" {
  set_time_limit(120s)
  (width, height) = each((1024, 768), (390, 844))
  tab = open_at(width, height)
  scroll_to(tab, css(".tile.part-wheels"), each(150.0, 350.0, 450.0, 700.0))
  before = buttons(tab)
  for _ in 0..9 {
    tab.press("s")
    expect buttons(tab) == before
  }
}

test "no button moves after a press in the console, even one that takes its own advice away" {
  set_time_limit(120s)
  (width, height) = each((1024, 768), (390, 844))
  tab = open_at(width, height)
  tab.type("Shift", "Just in case")
  tab.click("Skip 20 min")
  advice = css(".advice li:nth-child(2) button")
  scroll_to(tab, advice, 20.0)
  before = buttons(tab)
  for control in [advice, "Remove a cart", "Add a cart", "Follow the advice for me"] {
    tab.click(control)
    wait(1s)
    expect buttons(tab) == before
  }
}

test "however much advice there is, each piece can be brought wholly into view" {
  set_time_limit(120s)
  (width, height) = each((1024, 768), (390, 844))
  tab = open_at(width, height)
  tab.type("Shift", "Just in case")
  for _ in 0..2 {
    make_trouble(tab, "Block the aisle for 15 min")
    tab.click("Skip 20 min")
  }

  count = tab.count(css(".advice li"))
  expect count > 8 and not tab.overflows_horizontally(css(".advice"))
  for nth in 1..=count {
    row = css(".advice li:nth-child({nth})")
    tab.hover(row)
    tab.scroll_by(row, 0.0, tab.bounding_box(row).y - tab.bounding_box(css(".advice")).y)
    wait(1s)
    (box, frame) = (tab.bounding_box(row), tab.bounding_box(css(".advice")))
    expect frame.y <= box.y + 1.0 and box.y + box.height <= frame.y + frame.height + 1.0
  }
}
