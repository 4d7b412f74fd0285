import test_tabs { BrowserTab, css, open_tab, wait }
import ../rules/collection
import ../testing/calipers
import ../testing/layout { expect_inside, expect_no_overlaps, screens }
import ../testing/playing {
  empty_jugs, figures, lift_each, lines, message, open_with, piece_is, pour_all, stack,
}
import ../testing/reading { corners, nth, numbers }

with test_tabs

// From the bottom up, as the figures are.
fn rims(tab: BrowserTab) -> List<Text> { tab.texts(css(".board .rim-stamp")) }

test "a low ring is swapped while the rings over it wait on the board" {
  set_time_limit(120s)
  tab = open_tab("/?urn=12")
  for ring in [6, 1] { tab.click("Flip ring {ring}") }
  stack(tab, [6, 5, 9, 3, 1, 2, 10])
  expect lines(tab) == ["13", "22", "34", "47", "55"]
  lift_each(tab, [9])
  expect tab.count(css(".stacked-ring")) == 2 and piece_is(tab, "rings 9, 3, 1, 2 and 10")
  expect rims(tab) == ["3", "3"] and figures(tab) == ["5", "9", "12", "13", "8", "2"]

  tab.click("Take off ring 5")
  stack(tab, [11])
  tab.hover("Put on")
  expect tab.texts(css(".preview .line-tag")) == ["15", "24", "36", "49", "57"]
  tab.click("Put on")
  expect lines(tab) == ["15", "24", "36", "49", "57"] and figures(tab).is_empty()
  stack(tab, [5, 12])
  pour_all(tab)
  expect tab.count(css(".fired .band")) == 6 and empty_jugs(tab) == 6
}

test "an urn is built from the top down, turned over, put on and lifted again, by its keys" {
  tab = open_tab("/?urn=3")
  lift_each(tab, [3, 1, 4, 2])
  expect piece_is(tab, "rings 2, 4, 1 and 3")
  expect rims(tab) == ["4", "5"] and figures(tab) == ["3", "7", "11", "4"]
  tab.press("t")
  expect rims(tab) == ["5", "4"] and figures(tab) == ["4", "11", "7", "3"]
  tab.press("o")
  expect lines(tab) == ["4", "15", "22"]
  tab.click("Undo")
  expect lines(tab).is_empty() and figures(tab) == ["4", "11", "7", "3"]

  for key in ["t", "o"] { tab.press(key) }
  expect lines(tab) == ["3", "10", "21"]
  for _ in 0..4 { tab.press("l") }
  expect lines(tab).is_empty() and piece_is(tab, "rings 2, 4, 1 and 3")
  tab.press("o")
  expect lines(tab) == ["3", "10", "21"] and tab.count(css(".stacked-ring")) == 4
}

test "what won't join is refused, a click returns rings, and Start over clears the board too" {
  tab = open_tab("/?urn=5")
  lift_each(tab, [2, 4, 3])
  stack(tab, [1])

  // The piece has a joint of 4, but neither end is one.
  tab.click("Put on")
  expect message(tab) == "The piece won't join the urn. It has no rim of 4 at either end."
  lift_each(tab, [1])
  expect message(tab) == "That ring won't join the piece. It has no rim of 3."
  expect piece_is(tab, "rings 3, 4 and 2") and tab.count(css(".stacked-ring")) == 1

  tab.click(css(".piece > {nth("g", 1)} > .piece-ring"))
  expect piece_is(tab, "ring 2") and tab.is_visible("Stack ring 3")
  stack(tab, [4])
  tab.click("Put on")
  expect lines(tab) == ["17", "21"]

  lift_each(tab, [6])
  tab.click("Start over")
  expect tab.count(css(".stacked-ring, .piece-ring")) == 0 and tab.is_disabled("Start over")
  tab.click("Undo")
  expect lines(tab) == ["17", "21"] and piece_is(tab, "ring 6")
}

test "an urn wins beside a piece, and is drained only by a move that changes it" {
  tab = open_tab("/?urn=4")
  lift_each(tab, [1])
  tab.click("Flip ring 2")
  stack(tab, [2, 4, 3, 5])
  pour_all(tab)
  expect tab.count(css(".fired")) == 1 and figures(tab) == ["8"] and rims(tab) == ["5", "3"]
  tab.click("Turn over")
  expect tab.count(css(".fired")) == 1 and rims(tab) == ["3", "5"]
  tab.click("Put on")
  expect message(tab) == "The piece won't join the urn. It has no rim of 4 at either end."
  expect tab.count(css(".fired")) == 1 and empty_jugs(tab) == 3

  lift_each(tab, [5])
  expect piece_is(tab, "rings 5 and 1") and rims(tab) == ["4", "5"] and figures(tab) == ["3", "9"]
  expect tab.count(css(".fired, .band")) == 0 and empty_jugs(tab) == 0
}

test "moves between the shelf and the board don't disturb a pour" {
  tab = open_with("4", collection.numbered(4).design)
  tab.set_frame_rate(10)
  tab.press("p")
  wait(1s)
  for button in ["Lift ring 1", "Turn over", "Flip ring 1", "Return ring 1", "Undo"] {
    tab.click(button)
    expect message(tab) == "Pouring the honey jug…"
  }

  wait(6s)
  expect tab.count(css(".fired .band")) == 3 and piece_is(tab, "ring 1")
}

test "each of the board's buttons works by Enter, and keeps the focus" {
  tab = open_tab("/?urn=1")
  for button in ["Lift ring 2", "Lift ring 1", "Turn over", "Put on"] {
    tab.press_in(button, "enter")
    expect tab.is_focused(button)
  }

  expect lines(tab) == ["5", "9"]
}

test "a ring of the piece is flipped or returned from its place on the shelf" {
  tab = open_tab("/?urn=3")
  lift_each(tab, [3, 1, 4])
  tab.click("Flip ring 1")
  expect message(tab) == "Flipped there, its rims wouldn't join. Take it off first."
  tab.click("Flip ring 3")
  expect figures(tab) == ["6", "9", "6"]
  lift_each(tab, [1])
  expect message(tab) == "That ring is on the board already."
  tab.click("Return ring 1")
  expect piece_is(tab, "ring 3") and figures(tab) == ["4", "6"] and tab.is_enabled("Start over")
}

test "several rings are refused together, and the board's moves do nothing while it's empty" {
  tab = open_tab("/?urn=3")
  for key in ["l", "o", "t"] { tab.press(key) }
  expect tab.is_disabled("Undo") and tab.is_disabled("Put on") and tab.is_disabled("Turn over")
  expect tab.texts(css(".board [aria-live]")) == ["The board is empty."]

  stack(tab, [2, 4])
  lift_each(tab, [3, 2])
  expect message(tab) == "Those rings won't join the piece. They have no rim of 5 at either end."
  expect tab.count(css(".stacked-ring")) == 2 and piece_is(tab, "ring 3")
}

test "the piece is described in words, and the message counts it as something that can come next" {
  tab = open_tab("/?urn=1")
  lift_each(tab, [3])
  expect message(tab)
    == "The wheel is bare. Begin the urn with the piece, or with a ring from the shelf."
  expect tab.texts(css(".board [aria-live]"))
    == ["The piece is ring 3. Rim 4 below and 4 above. It holds 6 cups, and has no line."]

  tab.click("Return ring 3")
  lift_each(tab, [2, 3])
  stack(tab, [1])
  expect message(tab) == "The urn holds 6 cups. The next ring needs a rim of 4."
  expect tab.texts(css(".board [aria-live]")) == [
    "The piece is rings 3 and 2, from the bottom up. Rim 4 below and 5 above. "
      + "It's marked off into 8 and 5 cups.",
  ]
}

test "each ring of the piece stands on those under it, and each figure runs between two lines" {
  number = each(1..=collection.urn_count)
  puzzle = collection.numbered(number)
  rings = puzzle.design
  tab = open_with("{number}", [], piece: rings)
  for at, ring in rings {
    drawn = ".piece > {nth(":has(> .piece-ring)", at)}"
    expect numbers(tab, drawn, "transform")[1].is_near(-calipers.height(rings[..at]), 0.01)
    expect tab.count(css("{drawn} .paint")) == Int(ring.line is not none)
    for point in corners(tab, "{drawn} .hollow") {
      expect point.x.abs().is_near(calipers.radius([ring], -point.y), 0.3)
    }
  }

  scale = numbers(tab, ".piece", "transform")[0]
  var poured = 0
  for jug, cups in puzzle.jugs {
    poured += cups
    expect figures(tab)[jug] == "{cups}"
    notch = corners(tab, ".gauge > {nth("path", jug + 1)}")[0]
    expect calipers.is_at_level(notch.y / scale, rings, poured)
  }
}

test "the tallest piece's figures are in sight and clear of each other, from 320 pixels wide" {
  set_time_limit(120s)
  tab = open_with("12", [], piece: collection.numbered(12).design)
  for (width, height) in screens {
    tab.resize(width, height)
    expect not tab.overflows_horizontally(css("html"))
    (board, stage) = (tab.bounding_box(css(".board")), tab.bounding_box(css(".stage")))
    expect board.x >= stage.x + stage.width - 0.5
    boxes = tab.bounding_boxes(css(".gauge text, .board .rim-stamp, .board button"))
    expect boxes.size == 11
    expect_no_overlaps(boxes)
    for box in boxes { expect_inside(box, board) }

    // These two get the wide layout with little height, so their figures are only 10 and 7 pixels.
    if (width, height) != (844, 390) and (width, height) != (832, 320) {
      for box in boxes { expect box.height >= 11.0 }
    }
  }
}
