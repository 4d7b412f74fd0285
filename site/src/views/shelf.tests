import test_tabs { css, open_tab }
import ../rules/choice
import ../rules/collection
import ../testing/layout { expect_no_overlaps, screens }
import ../testing/playing { lift_each, message, open_with, stack }
import ../testing/reading { attribute, nth }

with test_tabs

test "each ring shows its rims, and its cups over and under its line" {
  tab = open_tab("/")
  expect tab.texts(css(".shelf .rim-stamp")) == ["4", "3", "5", "4", "4", "4"]
  expect tab.texts(css(".shelf .cups")) == ["2", "4", "5", "2", "6"]

  tab.click("Flip ring 1")
  expect tab.texts(css(".shelf .rim-stamp")) == ["3", "4", "5", "4", "4", "4"]
  expect tab.texts(css(".shelf .cups")) == ["4", "2", "5", "2", "6"]
}

test "the rims that would join the urn are lit, and each ring is described in words" {
  tab = open_tab("/")
  stack(tab, [3])
  expect tab.texts(css(".shelf .lit")) == ["4", "4"]
  expect tab.attribute("Stack ring 1", "aria-description")
    == "Rim 3 below and 4 above. It holds 6 cups, and has a line 4 up."
}

// The page runs as JavaScript, and choice.tests pins the puzzles as native code.
test "an address shows its puzzle's own jugs and rings, in their order" {
  code = each("12", "small-0", "medium-2027", "large-2027", "large-99999")
  puzzle = (choice.parse(code) else panic("{code} isn't a code")).puzzle()
  tab = open_tab("/?urn={code}")
  expect tab.texts(css("h2")) == [puzzle.name] and tab.address() == "/?urn={code}"
  expect tab.texts(css(".jugs text")) == puzzle.jugs.map(cups => "{cups}")
  for jug in 0..puzzle.jugs.size {
    poured = puzzle.jugs[..=jug].sum(cups => Int(cups))
    expect tab.texts(css(".jugs > {nth("li", jug)} .stop")) == ["to {poured}"]
  }

  expect tab.count(css(".shelf li")) == puzzle.pile.size
  for id, ring in puzzle.pile {
    place = ".shelf > {nth("li", id)}"
    expect tab.texts(css("{place} .rim-stamp")) == ["{ring.shape.top}", "{ring.shape.bottom}"]
    expect tab.texts(css("{place} .cups")) == match ring.line {
      some(under) => ["{ring.cups - under}", "{under}"]
      none => ["{ring.cups}"]
    }

    wall = profile.outline(profile.of_ring(ring), :far_side, :far_side)
    expect attribute(tab, "{place} .hollow", "d") == wall
  }
}

test "a ring that can't be flipped isn't shown turning over" {
  tab = open_tab("/")
  stack(tab, [1, 2])
  tab.click("Flip ring 1")
  expect message(tab) == "Flipped there, its rims wouldn't join. Take it off first."
  expect tab.count(css(".flipping")) == 0

  tab.click("Take off ring 1")
  tab.click("Flip ring 1")
  expect tab.count(css(".flipping")) == 1
}

test "each ring that's in use says where it is, and still shows its figures" {
  tab = open_tab("/?urn=3")
  stack(tab, [2, 4])
  lift_each(tab, [4, 1])
  expect tab.texts(css(".whereabouts")) == ["On the board", "In the urn", "On the board"]
  expect tab.count(css(".shelf > {nth("li", 2)} .whereabouts")) == 0
  expect tab.texts(css(".stacked .cups")) == ["1", "3"]
  expect tab.texts(css(".lifted .cups")) == ["4", "5", "2"]
    and tab.count(css(".lifted.misfit")) == 0
}

test "a ring's buttons and its label are clear of each other, from 320 pixels wide" {
  set_time_limit(120s)
  design = collection.numbered(12).design
  tab = open_with("12", design[..4], piece: design[4..])
  for (width, height) in screens {
    tab.resize(width, height)
    boxes = tab.bounding_boxes(css(".flip, .lift, .whereabouts"))
    expect boxes.size == 10 + 12 + 9
    expect_no_overlaps(boxes)
  }
}

// The pile of the fourth urn has five rings.
type PlaceNumber = Int where 0 <= it < 5

test "a ring is shown turning over only if it has, and always when its button flips it" (
  stacked: PlaceNumber,
  clicks: [(PlaceNumber, Bool); 5],
) {
  set_time_limit(6m)
  tab = open_with("4", collection.numbered(4).design[..stacked])
  var has_turned = [false; 5]
  for (id, is_flip) in clicks {
    place = ".shelf > {nth("li", id)}"
    before = attribute(tab, "{place} .ring", "aria-description")
    tab.fire_event(css("{place} {if is_flip { ".flip" } else { ".ring" }}"), "click")
    if attribute(tab, "{place} .ring", "aria-description") != before {
      has_turned[id] = true
      if is_flip { expect tab.count(css("{place} .flipping")) == 1 }
    }

    if not has_turned[id] { expect tab.count(css("{place} .flipping")) == 0 }
  }
}
