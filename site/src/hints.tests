// Hints on the page. rules/solver.tests checks which move a hint chooses.
import test_tabs { css, open_tab, wait }
import ./testing/playing { figures, lift_each, lines, message, piece_is, pour_all, share, stack }

with test_tabs

const was_flipped = "One ring was upside down, so it's been flipped."
const one_came_off = "That urn couldn't meet every line, so 1 ring had to come off."

test "hints mend a wrong urn, and then finish it" {
  tab = open_tab("/")
  stack(tab, [1, 2])
  tab.click("Hint")
  expect message(tab) == "That urn couldn't meet every line, so 1 ring had to come off."
  tab.click("Hint")
  expect message(tab) == "So far, so good. Here's a ring that can come next."
  tab.click("Hint")
  expect tab.texts(css(".line-tag")) == ["4", "14"]
  tab.click("Hint")
  expect message(tab) == "This urn is right as it stands. Pour!"
}

test "a hint flips the one ring that's upside down, and Undo takes that back" {
  set_time_limit(120s)
  tab = open_tab("/?urn=12")
  tab.click("Flip ring 6")
  stack(tab, [6, 11, 9, 3, 1, 2, 10, 5, 12])
  expect lines(tab) == ["15", "24", "38", "49", "57", "64"]
  pour_all(tab)
  expect message(tab) == "The mint jug stopped at 36 cups, 2 under the line at 38."

  tab.click("Hint")
  expect message(tab) == was_flipped
  expect tab.count(css(".band")) == 0 and tab.count(css(".stacked-ring")) == 9
  expect lines(tab) == ["15", "24", "36", "49", "57", "64"]
  tab.click("Undo")
  expect lines(tab) == ["15", "24", "38", "49", "57", "64"]

  tab.click("Hint")
  pour_all(tab)
  expect tab.count(css(".fired .band")) == 6
}

test "hints flip one ring at a time from the lowest up, and each flip is saved" {
  tab = open_tab("/?urn=9")
  tab.click("Flip ring 2")
  stack(tab, [2, 6, 3, 5, 9, 1, 8])
  expect lines(tab) == ["13", "18", "25", "41"]
  tab.click("Hint")
  expect lines(tab) == ["10", "18", "25", "41"]
  tab.reload()
  expect lines(tab) == ["10", "18", "25", "41"]
  tab.click("Hint")
  expect lines(tab) == ["10", "16", "25", "41"]
  tab.click("Hint")
  expect message(tab) == "This urn is right as it stands. Pour!"
}

test "a hint leaves a ring that only needs flipping, and the next one flips it" {
  tab = open_tab("/?urn=12")
  tab.click("Flip ring 6")
  stack(tab, [6, 11, 9, 3, 1, 2, 7])
  tab.click("Hint")
  expect message(tab) == one_came_off and lines(tab) == ["15", "24", "38", "49"]
  tab.click("Hint")
  expect message(tab) == was_flipped and lines(tab) == ["15", "24", "36", "49"]
  tab.click("Hint")
  expect message(tab) == "So far, so good. Here's a ring that can come next."
  expect tab.count(css(".stacked-ring")) == 7
}

test "a hint leaves the lowest ring if it can be flipped once it's alone" {
  tab = open_tab("/?urn=2")
  stack(tab, [1, 3])
  tab.click("Hint")
  expect message(tab) == one_came_off and lines(tab) == ["7"]
  tab.click("Hint")
  expect message(tab) == was_flipped and lines(tab) == ["3"]
}

test "a hint takes off a lone ring that's no good either way up" {
  tab = open_tab("/?urn=1")
  stack(tab, [3])
  tab.click("Hint")
  expect message(tab) == one_came_off and tab.count(css(".stacked-ring")) == 0
}

test "a hint takes off several rings in one move, and one Undo brings them all back" {
  tab = open_tab("/?urn=12")
  tab.click("Flip ring 6")
  stack(tab, [6, 5, 9, 3, 1])
  expect lines(tab) == ["13", "22", "36"]
  five_rings = share(tab)
  tab.click("Hint")
  expect message(tab) == "That urn couldn't meet every line, so 4 rings had to come off."
  expect share(tab) == "?urn=12&wheel=6f"
  tab.click("Undo")
  expect share(tab) == five_rings and lines(tab) == ["13", "22", "36"]
}

test "hints build up to the piece, and then put it on as the win has it" {
  tab = open_tab("/?urn=12")
  for ring in [1, 3] { tab.click("Flip ring {ring}") }
  lift_each(tab, [3, 1, 2])
  for ring in [6, 11, 9] {
    tab.click("Hint")
    expect tab.is_visible("Take off ring {ring}")
    expect piece_is(tab, "rings 2, 1 and 3") and figures(tab) == ["4", "11", "14", "7"]
  }

  expect message(tab) == "So far, so good. Here's a ring that can come next."
  tab.click("Hint")
  expect message(tab) == "Your piece goes here." and lines(tab) == ["15", "24", "36", "49"]
  expect figures(tab).is_empty()
  tab.click("Undo")
  expect figures(tab) == ["4", "11", "14", "7"] and lines(tab) == ["15"]
}

test "a hint mends the urn first, and only then takes apart a piece that no win keeps" {
  tab = open_tab("/?urn=12")
  lift_each(tab, [9, 5])
  stack(tab, [7])
  tab.click("Hint")
  expect message(tab) == one_came_off and piece_is(tab, "rings 5 and 9")
  tab.click("Hint")
  expect message(tab) == "That piece couldn't be used whole, so it's been taken apart."
  expect tab.count(css(".stacked-ring, .piece-ring")) == 0
  tab.click("Hint")
  expect message(tab) == "This ring makes a good start." and tab.is_visible("Take off ring 6")
}

test "hints leave a piece that the win doesn't need" {
  tab = open_tab("/?urn=12")
  lift_each(tab, [4, 7])
  expect figures(tab) == ["12"]
  for _ in 0..9 { tab.press("h") }
  expect lines(tab) == ["15", "24", "36", "49", "57", "64"]
  tab.press("h")
  expect message(tab) == "This urn is right as it stands. Pour!"
  expect piece_is(tab, "rings 7 and 4") and figures(tab) == ["12"]
}

test "every urn of the collection can be won on the page" {
  set_time_limit(120s)
  tab = open_tab("/?urn={each(1..=12)}")

  // With no sound to make, this stays in the simulated browser, which is quicker.
  tab.click("Turn the sound off")
  tab.set_frame_rate(2)
  for _ in 0..9 { tab.press("h") }
  tab.press("p")
  wait(16s)
  expect tab.count(css(".fired .band")) == tab.count(css(".jugs li"))
}
