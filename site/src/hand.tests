import test_tabs { BrowserTab, becomes_true, css, open_tab, wait }
import ./rules/collection
import ./testing/playing {
  lift_each, lines, message, open_on_touch_screen, open_with, piece_is, share, stack,
}

with test_tabs

fn start_dragging(tab: BrowserTab, target: Str) {
  tab.point_at(target, 60.0, 40.0)
  tab.pointer_down()
  tab.point_at(css(".niche"), 200.0, 200.0)
  expect tab.count(css(".carried")) == 1
}

test "pointing at a ring shows where its line would be, flipped if it has to be" {
  tab = open_tab("/")
  stack(tab, [3])
  tab.hover("Stack ring 1")
  expect tab.texts(css(".preview .line-tag")) == ["8"]
  tab.hover("Pour")
  expect tab.count(css(".preview")) == 0 and tab.count(css(".stacked-ring")) == 1
}

test "rings can be dragged on to the urn, and off it" {
  tab = open_tab("/")
  tab.drag("Stack ring 1", css(".niche"))
  tab.drag("Stack ring 2", css(".niche"))
  expect tab.texts(css(".line-tag")) == ["4", "8"]
  tab.drag("Stack ring 3", css(".niche"))
  expect message(tab) == "That ring won't join. It has no rim of 5."

  wait(1s)
  second_ring = css("g:has(> .stacked-ring) + g > .stacked-ring")
  tab.drag(second_ring, css(".jugs"))
  expect tab.texts(css(".line-tag")) == ["4"] and tab.count(css(".carried")) == 0
}

test "a ring that's carried over the urn turns the way that fits" {
  tab = open_tab("/")
  stack(tab, [3])
  start_dragging(tab, "Stack ring 1")

  // It lies with its rim of 3 down, and the urn's mouth is 4, which is 80 in radius.
  expect (tab.attribute(css(".carried .hollow"), "d") else "").starts_with("M -80.0 ")
}

test "a ring that's carried back to its place isn't stacked" {
  tab = open_tab("/")
  start_dragging(tab, "Stack ring 1")
  tab.point_at("Stack ring 1", 60.0, 40.0)
  tab.pointer_up()
  expect tab.count(css(".stacked-ring")) == 0 and tab.count(css(".carried")) == 0
}

test "Escape lets go of a ring" {
  tab = open_tab("/")
  start_dragging(tab, "Stack ring 1")
  tab.press("escape")
  tab.pointer_up()
  expect tab.count(css(".stacked-ring")) == 0 and tab.count(css(".carried")) == 0
}

test "going back to a smaller pile lets go of a ring" {
  tab = open_tab("/")
  tab.click("Cabinet")
  tab.click(css(".cabinet li:nth-child(7) a"))
  start_dragging(tab, "Stack ring 7")
  tab.back()
  tab.pointer_up()
  expect tab.texts(css("h2")) == ["The Beaker"]
  expect tab.count(css(".stacked-ring")) == 0 and tab.count(css(".carried")) == 0
}

test "a finger can tap a ring, or rest on it and drag" {
  tab = open_on_touch_screen("/")
  tab.tap("Stack ring 1")
  tab.finger_down("Stack ring 2", 60.0, 40.0)
  wait(1s)
  tab.finger_move(css(".niche"), 200.0, 200.0)
  tab.finger_up()
  expect tab.texts(css(".line-tag")) == ["4", "8"] and tab.count(css(".preview")) == 0
}

test "pointing at Put on previews the piece, turned over if it has to be, and only if it fits" {
  tab = open_tab("/?urn=3")
  lift_each(tab, [4, 1])
  tab.press("t")
  stack(tab, [3])
  each(tab.hover("Put on"), {
    tab.hover("Pour")
    tab.focus("Put on")
  })

  // The piece's line is 6 cups from its bottom and 5 from its top, and the urn holds 10.
  expect tab.texts(css(".preview .line-tag")) == ["15"] and lines(tab) == ["6"]
  expect tab.attribute("Put on", "aria-description")
    == "It would make an urn of 3 rings, with lines at 6 and 15 cups."

  tab.click("Take off ring 3")
  tab.click("Flip ring 2")
  stack(tab, [2])
  tab.hover("Put on")
  expect lines(tab) == ["1"] and tab.count(css(".preview")) == 0
}

test "the piece isn't previewed on an urn that's being poured or is turning, but can be put on" {
  tab = open_tab("/?urn=5")
  tab.set_frame_rate(10)
  stack(tab, [1, 4, 2, 6, 5])
  lift_each(tab, [3])
  tab.hover("Put on")
  expect tab.count(css(".preview")) == 1

  tab.press("p")
  expect message(tab) == "Pouring the honey jug…"
  always(
    () => tab.count(css(".preview")) == 0,
    () => {
      expect becomes_true(16s, () => tab.count(css(".fired")) == 1)
      wait(1s)
    },
  )

  tab.press("o")
  expect tab.count(css(".fired")) == 0 and message(tab).starts_with("The urn holds 33 cups.")
  expect lines(tab) == ["17", "21", "28"] and tab.texts(css(".tally")) == ["1/12"]
}

test "the preview of a tall piece is all in sight, and goes when the pointer leaves" {
  design = collection.numbered(12).design
  height = each(0, 3)
  tab = open_with("12", design[..height], piece: design[height..])
  tab.set_reduced_motion(true)
  tab.hover("Put on")
  (stage, preview) = (tab.bounding_box(css(".stage")), tab.bounding_box(css(".preview")))
  expect stage.y < preview.y and tab.count(css(".brief")) == 0
  expect tab.texts(css(".line-tag")) == ["15", "24", "36", "49", "57", "64"]
  tab.hover("Turn over")
  expect tab.count(css(".preview")) == 0 and tab.count(css(".brief")) == Int(height == 0)
}

test "rings can be dragged to the board from the shelf or the urn, and the piece to the wheel" {
  tab = open_tab("/")
  tab.drag("Stack ring 2", css(".board"))
  stack(tab, [1, 3])
  wait(1s)
  tab.drag(css(".slab + g > .stacked-ring"), css(".board"))
  expect piece_is(tab, "rings 1, 3 and 2") and tab.count(css(".stacked-ring")) == 0

  // Dropped anywhere else, the piece stays as it was.
  for place in [".jugs", ".moves"] { tab.drag(css(".piece"), css(place)) }
  expect piece_is(tab, "rings 1, 3 and 2") and tab.count(css(".carried")) == 0

  each(tab.drag(css(".piece"), css(".stage")), tab.drag("Return ring 3", css(".stage")))
  expect lines(tab) == ["4", "14"] and tab.count(css(".piece-ring")) == 0
}

test "on a narrow phone, a finger can lift rings, turn the piece over and drag it to the wheel" {
  tab = open_on_touch_screen("/")
  tab.resize(320, 568)
  tab.tap("Lift ring 2")
  tab.finger_down("Stack ring 3", 40.0, 25.0)
  wait(1s)
  tab.finger_move(css(".board"), 50.0, 50.0)
  tab.finger_up()
  tab.tap("Turn over")
  expect piece_is(tab, "rings 2 and 3")

  tab.finger_down(css(".board"), 50.0, 50.0)
  wait(1s)
  tab.finger_move(css(".stage"), 60.0, 60.0)
  expect tab.count(css(".carried .hollow")) == 2 and tab.texts(css(".preview .line-tag")) == ["5"]
  tab.finger_up()
  expect lines(tab) == ["5"] and tab.count(css(".preview, .piece-ring")) == 0
}

// Presses the middle of the target, and strays by `wobble` pixels before it lifts.
fn rest_finger(tab: BrowserTab, target: Str, time: Duration, wobble: F64 = 0.0) {
  box = tab.bounding_box(target)
  tab.finger_down(target, box.width / 2.0, box.height / 2.0)
  wait(time)
  if wobble > 0.0 {
    tab.finger_move(target, box.width / 2.0 + wobble, box.height / 2.0)
  }

  tab.finger_up()
}

test "a slow tap takes a ring off, or stacks it, in one move" {
  tab = open_on_touch_screen("/?urn=1")
  for ring in [1, 3, 2] { tab.tap("Stack ring {ring}") }
  rest_finger(tab, "Take off ring 3", 300ms)
  expect share(tab) == "?urn=1&wheel=1" and message(tab).starts_with("The urn holds 6 cups.")
  tab.tap("Undo")
  expect share(tab) == "?urn=1&wheel=1-3-2" and lines(tab) == ["4", "14"]

  rest_finger(tab, "Take off ring 2", 1s)
  expect share(tab) == "?urn=1&wheel=1-3" and message(tab).starts_with("The urn holds 12 cups.")
  rest_finger(tab, "Stack ring 2", 1s)
  expect share(tab) == "?urn=1&wheel=1-3-2"
}

// The urn, the piece and the shelf, with each ring's figures.
fn rings(tab: BrowserTab) -> List<Text> { tab.texts(css(".stage, .board, .shelf, .carried")) }

// Says what a tap has led to, and checks that one Undo takes all of it back.
fn undo_tap(tab: BrowserTab, before: [Text]) -> List<Text> {
  outcome = rings(tab) + [message(tab)]
  tab.press("ctrl+z")
  expect rings(tab) == before and tab.is_disabled("Undo")
  outcome
}

test "a finger that rests on anything does what a quick tap does, and that's one move at most" {
  set_time_limit(120s)
  target = each(
    "Stack ring 4",
    "Stack ring 2",
    "Take off ring 6",
    "Return ring 3",
    "Flip ring 4",
    "Lift ring 11",
    css(".slab + g > .stacked-ring"),
    css(".piece > :nth-child(2) > .piece-ring"),
    css(".plank"),
  )

  tab = open_on_touch_screen("/?urn=12&wheel=6f-11&board=9-3-1f")
  tab.set_reduced_motion(true)
  tab.set_frame_rate(4)
  before = rings(tab)
  tab.tap(target)
  quick = undo_tap(tab, before)

  // No finger keeps perfectly still.
  for (time, wobble) in [(200ms, 0.0), (300ms, 0.0), (5s, 0.0), (1s, 6.0)] {
    rest_finger(tab, target, time, wobble: wobble)
    expect undo_tap(tab, before) == quick
  }
}

test "a finger that carries a ring away and back has dragged it, and the next tap still counts" {
  tab = open_on_touch_screen("/?urn=1&wheel=1-3")
  (target, left) = each(("Stack ring 2", "1-3"), ("Take off ring 3", "1"))
  tab.finger_down(target, 60.0, 40.0)
  wait(1s)
  tab.finger_move(css(".stage"), 60.0, 60.0)
  tab.finger_move(target, 60.0, 40.0)
  tab.finger_up()
  each(tab.tap("Lift ring 1"), tab.press_in("Lift ring 1", "enter"))
  expect share(tab) == "?urn=1&board={left}"
}

test "a resting finger that slides 20 pixels has dragged, and one that slides 12 has tapped" {
  tab = open_on_touch_screen("/?urn=1")
  tab.tap("Stack ring 1")
  rest_finger(tab, "Stack ring 3", 1s, wobble: 20.0)
  expect share(tab) == "?urn=1&wheel=1" and message(tab).starts_with("The urn holds 6 cups.")
  rest_finger(tab, "Stack ring 3", 1s, wobble: 12.0)
  expect share(tab) == "?urn=1&wheel=1-3" and message(tab).starts_with("The urn holds 12 cups.")
}
