// Steps that the page tests share.
import json
import test_tabs { BrowserTab, becomes_true, css, open_blank_tab, open_tab }
import ../rules/collection
import ../rules/ring { Ring }

// Opens a puzzle with this urn and piece left in it, and the urn perhaps saved as a win too. The
// sound is off, so that the test can stay in the simulated browser, which is quicker.
pub fn open_with(
  code: Str,
  urn: List<Ring>,
  has_won: Bool = false,
  piece: List<Ring> = [],
) -> BrowserTab {
  tab = open_tab("/")
  saved = "\{\"code\":\"{code}\",\"rings\":{json.encode(urn)}}"
  wins = if has_won { "[{saved}]" } else { "[]" }
  pieces = if piece.is_empty() { "" } else { ",\"pieces\":\{\"{code}\":{json.encode(piece)}}" }
  tab.store(:local, "measuring-urn", "\{\"on_wheel\":{saved},\"wins\":{wins}{pieces}}")
  tab.store(:local, "measuring-urn.muted", "true")
  tab.visit("/?urn={code}")
  tab
}

pub fn open_on_touch_screen(address: Str) -> BrowserTab {
  tab = open_blank_tab()
  tab.add_touch_screen()
  tab.visit(address)
  tab
}

pub fn stack(tab: BrowserTab, rings: [Int]) {
  for ring in rings { tab.click("Stack ring {ring}") }
}

pub fn lift_each(tab: BrowserTab, rings: [Int]) {
  for ring in rings { tab.click("Lift ring {ring}") }
}

// Pours, and waits until the last jug has been put down.
pub fn pour_all(tab: BrowserTab) {
  tab.set_frame_rate(10)
  tab.click("Pour")
  expect tab.is_disabled("Pour")
  expect becomes_true(16s, () => tab.is_enabled("Pour"))
}

pub fn message(tab: BrowserTab) -> Text { tab.texts(css(".message")).join("") }

pub fn lines(tab: BrowserTab) -> List<Text> { tab.texts(css(".line-tag:not(.preview *)")) }

// The piece's figures, from the bottom up.
pub fn figures(tab: BrowserTab) -> List<Text> { tab.texts(css(".gauge text")) }

// `rings` is as a screen reader has it, such as "rings 2, 1 and 3".
pub fn piece_is(tab: BrowserTab, rings: Str) -> Bool {
  said = tab.texts(css(".board [aria-live]")).join("")
  said.starts_with("The piece is {rings}.") or said.starts_with("The piece is {rings}, from")
}

// How many jugs of the row are drawn empty.
pub fn empty_jugs(tab: BrowserTab) -> Int { tab.count(css(".jugs .pot > [fill-opacity]")) }

// Presses Share, and gives the link that's copied, from its "?".
pub fn share(tab: BrowserTab) -> Text {
  tab.set_clipboard("")
  tab.click("Share")
  (_, query) = (tab.copied() else "").cut('?')
  "?{query else panic("no link was copied")}"
}

// Changes the one place in what's saved that has this text, while the page isn't listening.
pub fn damage(tab: BrowserTab, whole: Str, damaged: Str) {
  kept = tab.stored(:local, "measuring-urn") else ""
  expect kept.split_text(whole).list().size == 2
  tab.store(:local, "measuring-urn", kept.replace(whole, damaged), is_heard: false)
}

// The Olive Jar has been won, and then had its top ring lifted to the board and two rings taken
// off.
pub fn open_olive_jar() -> BrowserTab {
  tab = open_with("4", collection.numbered(4).design, has_won: true)
  for key in ["l", "backspace", "backspace"] { tab.press(key) }
  tab
}
