import test_tabs { css, open_tab, role }
import ../testing/playing { open_with, pour_all, stack }

with test_tabs

test "the cabinet starts empty, and any urn can be opened from it" {
  tab = open_tab("/")
  tab.click("Cabinet")
  expect tab.is_visible("0 of 12 finished") and tab.count(css(".finished")) == 0
  expect tab.texts(css(".cabinet li:nth-child(7) small")) == ["7 rings, 4 jugs"]
  tab.click(css(".cabinet li:nth-child(7) a"))
  expect tab.texts(css("h2")) == ["The Amphora"] and tab.count(role(:dialog)) == 0
}

test "a finished urn stays in the cabinet after it's taken apart, and shows in another tab" {
  tab = open_tab("/")
  other_tab = open_tab("/?urn=2")
  stack(tab, [1, 3, 2])
  pour_all(tab)
  tab.click("Start over")
  stack(other_tab, [1])
  expect other_tab.texts(css(".tally")) == ["1/12"]

  tab.reload()
  tab.click("Cabinet")
  expect tab.is_visible("1 of 12 finished")
  expect tab.count(css(".cabinet li:nth-child(1) .finished .band")) == 2
}

test "the shortcuts leave the urn alone while the help is open" {
  tab = open_tab("/")
  tab.click("How to play")
  tab.press("h")
  expect tab.count(css(".stacked-ring")) == 0
  tab.click("Back to the wheel")
  tab.press("h")
  expect tab.count(css(".stacked-ring")) == 1
}

test "a fresh pile can be won, is the same for a friend, and leads to another" {
  tab = open_tab("/")
  tab.click("Cabinet")
  tab.click("9 rings")
  address = tab.address()
  expect address.starts_with("/?urn=medium-") and tab.count(css(".shelf li")) == 9

  friend = open_tab(address, browser: "phone")
  expect friend.texts(css(".shelf li")) == tab.texts(css(".shelf li"))

  for _ in 0..7 { tab.press("h") }
  pour_all(tab)
  expect tab.texts(css(".tally")) == ["0/12"]
  tab.click("Next urn")
  expect tab.address().starts_with("/?urn=medium-") and tab.address() != address
}

test "the cabinet shows the shape that won most lately" {
  tab = open_tab("/?urn=4")
  for lowest in [1, 2] {
    tab.click("Flip ring {lowest}")
    stack(tab, [lowest, 4, 3, 5])
    pour_all(tab)
    tab.click("Cabinet")
    expect tab.attribute(css(".finished .glaze"), "d") == tab.attribute(css(".fired .glaze"), "d")
    tab.click("Close")
    tab.click("Start over")
  }
}

test "an exhibit has its own puzzle's bands, whichever puzzle is open" {
  tab = open_with("12", collection.numbered(12).design, has_won: true)
  top_band = tab.attribute(css(".fired [fill='#b0c63f'] .band"), "d")
  tab.visit("/?urn=1")
  tab.click("Cabinet")
  expect tab.count(css(".finished")) == 1
  expect tab.count(css(".cabinet li:nth-child(12) .finished .band")) == 6
  expect tab.attribute(css(".finished [fill='#b0c63f'] .band"), "d") == top_band
}
