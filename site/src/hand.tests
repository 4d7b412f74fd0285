import test_tabs { BrowserTab, css, open_blank_tab, open_tab, wait }
import ./playing { message, stack }

with test_tabs

fn start_dragging(tab: BrowserTab, target: Str) {
  tab.point_at(target, 60.0, 40.0)
  tab.pointer_down()
  tab.point_at(css(".niche"), 200.0, 200.0)
  expect tab.count(css(".carried")) == 1
}

test "pointing at a ring shows where its line would be, flipped if it has to be" {
  tab = open_tab("/")
  stack(tab, [3])
  tab.hover("Stack ring 1")
  expect tab.texts(css(".preview .line-tag")) == ["8"]
  tab.hover("Pour")
  expect tab.count(css(".preview")) == 0 and tab.count(css(".stacked-ring")) == 1
}

test "rings can be dragged on to the urn, and off it" {
  tab = open_tab("/")
  tab.drag("Stack ring 1", css(".niche"))
  tab.drag("Stack ring 2", css(".niche"))
  expect tab.texts(css(".line-tag")) == ["4", "8"]
  tab.drag("Stack ring 3", css(".niche"))
  expect message(tab) == "That ring won't join. It has no rim of 5."

  wait(1s)
  second_ring = css("g:has(> .stacked-ring) + g > .stacked-ring")
  tab.drag(second_ring, css(".jugs"))
  expect tab.texts(css(".line-tag")) == ["4"] and tab.count(css(".carried")) == 0
}

test "a ring that's carried over the urn turns the way that fits" {
  tab = open_tab("/")
  stack(tab, [3])
  start_dragging(tab, "Stack ring 1")

  // It lies with its rim of 3 down, and the urn's mouth is 4, which is 80 in radius.
  expect (tab.attribute(css(".carried .hollow"), "d") else "").starts_with("M -80.0 ")
}

test "a ring that's carried back to its place isn't stacked" {
  tab = open_tab("/")
  start_dragging(tab, "Stack ring 1")
  tab.point_at("Stack ring 1", 60.0, 40.0)
  tab.pointer_up()
  expect tab.count(css(".stacked-ring")) == 0 and tab.count(css(".carried")) == 0
}

test "Escape lets go of a ring" {
  tab = open_tab("/")
  start_dragging(tab, "Stack ring 1")
  tab.press("escape")
  tab.pointer_up()
  expect tab.count(css(".stacked-ring")) == 0 and tab.count(css(".carried")) == 0
}

test "going back to a smaller pile lets go of a ring" {
  tab = open_tab("/")
  tab.click("Cabinet")
  tab.click(css(".cabinet li:nth-child(7) a"))
  start_dragging(tab, "Stack ring 7")
  tab.back()
  tab.pointer_up()
  expect tab.texts(css("h2")) == ["The Beaker"]
  expect tab.count(css(".stacked-ring")) == 0 and tab.count(css(".carried")) == 0
}

test "a finger can tap a ring, or rest on it and drag" {
  tab = open_blank_tab()
  tab.add_touch_screen()
  tab.visit("/")
  tab.tap("Stack ring 1")
  tab.finger_down("Stack ring 2", 60.0, 40.0)
  wait(1s)
  tab.finger_move(css(".niche"), 200.0, 200.0)
  tab.finger_up()
  expect tab.texts(css(".line-tag")) == ["4", "8"] and tab.count(css(".preview")) == 0
}
