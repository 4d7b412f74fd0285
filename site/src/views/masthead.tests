import test_tabs { css, open_tab }
import ../testing/layout { screens }

with test_tabs

test "the help opens at its first rule on a phone" {
  tab = open_tab("/")
  tab.resize(360, 640)
  tab.click("How to play")
  expect tab.bounding_box(css("dialog li:first-child")).y > tab.bounding_box(css("dialog")).y
}

test "every dialog opens with its title in sight, at any size, and Escape closes it" {
  set_time_limit(120s)
  (width, height) = screens[each(0..screens.size)]
  tab = open_tab("/?urn=12")
  tab.resize(width, height)
  for button in ["Cabinet", "How to play"] {
    tab.click(button)
    (sheet, title) = (tab.bounding_box(css("dialog")), tab.bounding_box(css("dialog h2")))
    expect 0.0 <= sheet.y <= title.y and title.y + title.height <= F64(height)
    tab.press("escape")
    expect tab.count(css("dialog")) == 0 and tab.is_focused(button)
  }
}

test "the help explains the board, and lists its keys" {
  tab = open_tab("/?urn=12")
  tab.click("How to play")
  expect tab.has_text(css("dialog .rules"), "Use the board.")
  for label in [
    "Lift the top ring to the board",
    "Put the piece on the urn",
    "Turn the piece over",
  ] {
    expect tab.is_visible(label)
  }
}

test "the help mentions Share" {
  tab = open_tab("/?urn=12")
  tab.click("How to play")
  expect tab.has_text(css("dialog"), "Share copies a link")
}
