// Steps that the page tests share.
import test_tabs { BrowserTab, css, wait }

pub fn stack(tab: BrowserTab, rings: [Int]) {
  for ring in rings { tab.click("Stack ring {ring}") }
}

// Pours, and waits until even six large jugs would be empty.
pub fn pour_all(tab: BrowserTab) {
  tab.set_frame_rate(10)
  tab.click("Pour")
  wait(16s)
}

pub fn message(tab: BrowserTab) -> Text { tab.texts(css(".message")).join("") }
