import test_tabs { css, wait }
import ../playing { message, open_with, pour_all }
import ../rules/collection
import ./calipers
import ./reading { corners, nth }

test "tags that would cover each other go on opposite sides" {
  urn: List<Ring> = [
    Ring(6, 6, cups: 12, line: 11),
    Ring(6, 6, cups: 12, line: 1),
    Ring(6, 6, cups: 12, line: 6),
  ]
  expect [0, 1, 2].map(at => is_on_left(urn, at, 1.0)) == [false, true, false]
}

test "a tag turns green only once its jug is empty, and the liquid is at its line" with test_tabs {
  urn = collection.numbered(3).design
  levels = [3, 10, 21]
  tab = open_with("3", urn)
  tab.set_frame_rate(10)
  expect tab.count(css(".line-tag")) == 3 and tab.count(css(".line-tag.met")) == 0
  tab.click("Pour")

  var seen = Set<Int>()
  for _ in 0..100 {
    if tab.count(css(".fired")) == 1 { break }
    emptied = ["honey", "wine", "mint"].find_where(name => message(tab).contains(name))
    met = emptied else panic("no jug is being poured")
    seen.add(met)
    expect tab.texts(css(".line-tag.met")) == levels[..met].map(level => "{level}")
    expect tab.count(css(".jug-met")) == met and tab.count(css(".jug-tipped")) == 1
    for jug in 0..met {
      band = corners(tab, ".zoom > {nth(".band", jug)}")
      expect calipers.is_at_level(band.map(point => point.y).min() else 0.0, urn, levels[jug])
    }

    wait(100ms)
  }

  expect seen.size == 3 and tab.count(css(".fired")) == 1
}

test "after a miss, only the lines that were met are green, until the urn changes" with test_tabs {
  // With its fifth ring upside down, this urn has one line wrong. The three over that are right.
  var urn = copy collection.numbered(12).design
  urn[4] = urn[4].flipped()
  tab = open_with("12", urn)
  pour_all(tab)
  expect message(tab) == "The mint jug stopped at 36 cups, 2 under the line at 38."
  expect tab.texts(css(".line-tag")) == ["15", "24", "38", "49", "57", "64"]
  expect tab.texts(css(".line-tag.met")) == ["15", "24"] and tab.count(css(".drowned-line")) == 2
  expect tab.texts(css(".jug-met text")) == ["15", "9"]
  expect tab.texts(css(".jug-missed text")) == ["12"]
  expect tab.texts(css(".jug-full text")) == ["13", "8", "7"]

  tab.press("backspace")
  expect tab.count(css(".line-tag.met")) == 0 and tab.count(css(".drowned-line")) == 0
  expect tab.count(css(".jug-full")) == 6
}
