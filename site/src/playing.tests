// Steps that the page tests share.
import test_tabs { BrowserTab, becomes_true, css }

pub fn stack(tab: BrowserTab, rings: [Int]) {
  for ring in rings { tab.click("Stack ring {ring}") }
}

// Pours, and waits until the last jug has been put down.
pub fn pour_all(tab: BrowserTab) {
  tab.set_frame_rate(10)
  tab.click("Pour")
  expect tab.is_disabled("Pour")
  expect becomes_true(16s, () => tab.is_enabled("Pour"))
}

pub fn message(tab: BrowserTab) -> Text { tab.texts(css(".message")).join("") }
