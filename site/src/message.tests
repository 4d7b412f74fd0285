import test_tabs { open_tab }
import ./rules/choice { Choice }
import ./testing/playing { message, open_with, pour_all, stack }

with test_tabs

test "the page says when no ring is left that would fit" {
  tab = open_tab("/")
  stack(tab, [2])
  expect message(tab) == "The urn holds 7 cups. No ring on the shelf has a rim of 5."
}

test "an unexpected shape wins too, and each way is counted once" {
  tab = open_tab("/?urn=4")
  unexpected = "It measures true, in a shape that the potter never thought of!"

  // Rings 1 and 2 both hold 8 cups between rims of 3 and 5, but ring 1 has a belly.
  tab.click("Flip ring 1")
  stack(tab, [1, 4, 3, 5])
  for _ in 0..2 {
    pour_all(tab)
    expect message(tab) == "{unexpected} You've found 1 of the 2 ways."
  }

  tab.click("Take off ring 1")
  tab.click("Flip ring 2")
  stack(tab, [2, 4, 3, 5])
  pour_all(tab)
  expect message(tab) == "It measures true, just as the potter meant. You've found 2 of the 2 ways."
}

test "the ways are counted in a fresh pile too" {
  // Trying every stack of this pile finds three.
  tab = open_with("medium-16", Choice.fresh(:medium, 16).puzzle().design)
  pour_all(tab)
  expect message(tab) == "It measures true, just as the potter meant. You've found 1 of the 3 ways."
}
