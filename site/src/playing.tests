// Steps that the page tests share.
import json
import test_tabs { BrowserTab, becomes_true, css, open_tab }
import ./rules/ring { Ring }

// Opens a puzzle with this urn left on the wheel, and perhaps saved as a win too. The sound is off,
// so that the test can stay in the simulated browser, which is quicker.
pub fn open_with(code: Str, urn: List<Ring>, has_won: Bool = false) -> BrowserTab {
  tab = open_tab("/")
  saved = "\{\"code\":\"{code}\",\"rings\":{json.encode(urn)}}"
  wins = if has_won { "[{saved}]" } else { "[]" }
  tab.store(:local, "measuring-urn", "\{\"on_wheel\":{saved},\"wins\":{wins}}")
  tab.store(:local, "measuring-urn.muted", "true")
  tab.visit("/?urn={code}")
  tab
}

pub fn stack(tab: BrowserTab, rings: [Int]) {
  for ring in rings { tab.click("Stack ring {ring}") }
}

// Pours, and waits until the last jug has been put down.
pub fn pour_all(tab: BrowserTab) {
  tab.set_frame_rate(10)
  tab.click("Pour")
  expect tab.is_disabled("Pour")
  expect becomes_true(16s, () => tab.is_enabled("Pour"))
}

pub fn message(tab: BrowserTab) -> Text { tab.texts(css(".message")).join("") }
