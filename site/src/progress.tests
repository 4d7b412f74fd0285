import json
import test_tabs { css, open_tab, wait }
import ./rules/collection
import ./rules/records { SavedUrn }
import ./testing/playing {
  figures, lift_each, lines, message, open_with, piece_is, pour_all, share, stack,
}

with test_tabs

test "an unfinished urn is still on the wheel after a reload, and a win needs its pour" {
  tab = open_tab("/")
  stack(tab, [1, 3, 2])
  tab.reload()
  expect tab.texts(css(".line-tag")) == ["4", "14"] and tab.count(css(".fired")) == 0
}

test "an unfinished urn is still there after a look at another puzzle" {
  tab = open_with("7", collection.numbered(7).design[..4])
  tab.click("Cabinet")
  tab.click(css(".cabinet li:nth-child(2) a"))
  tab.back()
  expect tab.count(css(".stacked-ring")) == 4 and tab.texts(css(".line-tag")) == ["18", "27"]
}

test "an unfinished urn outlasts a friend's link that's opened in another tab" {
  tab = open_with("7", collection.numbered(7).design[..4])
  open_tab("/?urn=small-5").press("h")
  tab.reload()
  expect tab.count(css(".stacked-ring")) == 4 and tab.texts(css(".line-tag")) == ["18", "27"]
}

test "a finished puzzle opens as it was left, and with its win if the wheel was left bare" {
  tab = open_with("1", collection.numbered(1).design, has_won: true)
  tab.press("backspace")
  for address in ["/?urn=2", "/?urn=1"] { tab.visit(address) }
  expect tab.count(css(".stacked-ring")) == 2

  tab.click("Start over")
  for address in ["/?urn=2", "/?urn=1"] { tab.visit(address) }
  expect tab.count(css(".fired .band")) == 2
}

test "a piece is saved with its puzzle's bare wheel, though that puzzle has been won" {
  tab = open_tab("/?urn=1")
  stack(tab, [1, 3, 2])
  pour_all(tab)
  lift_each(tab, [1])
  tab.visit("/?urn=2")
  expect tab.count(css(".piece-ring")) == 0
  tab.visit("/?urn=1")
  tab.reload()
  expect tab.count(css(".stacked-ring, .fired")) == 0 and tab.texts(css(".tally")) == ["1/12"]
  expect piece_is(tab, "rings 1, 3 and 2") and figures(tab) == ["4", "10", "5"]
  tab.click("Put on")
  expect lines(tab) == ["4", "14"] and tab.count(css(".fired, .band")) == 0
}

test "two tabs that are played by turns each keep their own puzzle's piece" {
  (first, second) = (open_tab("/?urn=1"), open_tab("/?urn=3"))
  lift_each(first, [2])
  lift_each(second, [3])
  lift_each(first, [3])
  stack(second, [2])
  for tab in [first, second] { tab.reload() }
  expect piece_is(first, "rings 3 and 2") and piece_is(second, "ring 3") and lines(second) == ["3"]
}

test "of two tabs on one puzzle, the one played last is saved, though the other got further" {
  first = open_tab("/?urn=12")
  first.click("Hint")
  second = open_tab("/?urn=12")
  for _ in 0..6 { second.click("Hint") }
  expect first.count(css(".stacked-ring")) == 1 and second.count(css(".stacked-ring")) == 7
  first.click("Hint")
  for tab in [first, second] {
    tab.reload()
    expect tab.count(css(".stacked-ring")) == 2 and share(tab) == "?urn=12&wheel=6f-11"
  }
}

test "after a reload, a ring may have traded places with one that's just like it" {
  tab = open_tab("/?urn=small-250")
  stack(tab, [3])
  for ring in ["3", "2f"] {
    expect share(tab) == "?urn=small-250&wheel={ring}"
    expect message(tab) == "The urn holds 3 cups. The next ring needs a rim of 4."
    tab.reload()
  }
}

test "a win is still read as it was first saved" {
  tab = open_tab("/?urn=2")
  rings = [
    `{"shape":{"bottom":3,"top":4,"belly":0},"cups":6,"line":4}`,
    `{"shape":{"bottom":4,"top":4,"belly":0},"cups":6,"line":null}`,
    `{"shape":{"bottom":4,"top":5,"belly":0},"cups":7,"line":2}`,
  ].join(",")
  tab.store(:local, "measuring-urn", "\{\"wins\":[\{\"code\":\"1\",\"rings\":[{rings}]}]}")
  tab.visit("/?urn=1")
  expect tab.count(css(".fired .band")) == 2 and tab.texts(css(".tally")) == ["1/12"]
}

test "two tabs that pour at the same time each keep their own win" {
  (first, second) = (open_tab("/?urn=1"), open_tab("/?urn=2"))
  first.click("Turn the sound off")
  for tab in [first, second] {
    tab.set_frame_rate(10)
    for _ in 0..3 { tab.press("h") }
  }

  for tab in [first, second] { tab.press("p") }

  wait(10s)
  for tab in [first, second] {
    expect tab.count(css(".fired")) == 1 and tab.texts(css(".tally")) == ["2/12"]
  }
}

test "old wins of fresh piles are forgotten, but never those in the cabinet" {
  tab = open_tab("/")
  wins = [SavedUrn { code: "1", rings: collection.numbered(1).design }]
    + List.filled_by(50, seed => SavedUrn { code: "small-{seed}", rings: [] })
  tab.store(:local, "measuring-urn", "\{\"wins\":{json.encode(wins)}}")
  tab.visit("/?urn=small-777")
  for _ in 0..9 { tab.press("h") }
  pour_all(tab)

  kept =
    json.decode<Progress>(tab.stored(:local, "measuring-urn") else "").wins.map(win => win.code)
  expect kept.size == 51 and kept[..2] == ["1", "small-1"] and kept.last() == "small-777"
}
