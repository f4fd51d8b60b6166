import test_tabs { BrowserTab, css, open_tab, wait }

pub fn skip_rounds(tab: BrowserTab, count: Int) {
  for _ in 0..count { tab.click("Skip 20 min") }
}

pub fn make_trouble(tab: BrowserTab, trouble: Str) {
  tab.click("Make trouble")
  tab.click(trouble)
}

// Each piece of advice takes the last one's place, where a quick press would be ignored.
pub fn press_slowly(tab: BrowserTab, buttons: [Str]) {
  for button in buttons {
    tab.click(button)
    wait(1s)
  }
}

// The electric rush at 07:20, when the train has left P12 and P16 on the dock.
pub fn open_crowded_dock() -> BrowserTab {
  tab = open_tab("/")
  skip_rounds(tab, 2)
  press_slowly(tab, ["Replace P14", "Skip 20 min", "Add 3", "Add 2", "Skip 20 min"])
  tab
}

// Plays half a minute at a time, until the clock shows the given one.
pub fn play_until(tab: BrowserTab, time: Str) {
  tab.set_frame_rate(4)
  tab.press("p")
  while tab.texts(css("time"))[0] < time { wait(250ms) }
  tab.press("p")
}
