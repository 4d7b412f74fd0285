// Which puzzle an address opens. linked_urn.tests has the addresses that list an urn or a piece.
import test_tabs { css, open_tab }
import ./testing/playing { message, open_with, pour_all, stack }

with test_tabs

test "the address chooses the puzzle, and a bad one falls back on the last that was played" {
  tab = open_tab("/")
  expect tab.address() == "/?urn=1"
  tab.visit("/?urn=3")
  expect tab.texts(css("h2")) == ["The Goblet"] and tab.texts(css(".jugs text")) == ["3", "7", "11"]
  for address in ["/", "/?urn=13", "/?urn=0", "/?urn=vase", "/?urn=huge-4", "/?urn=small--1"] {
    tab.visit(address)
    expect tab.address() == "/?urn=3" and tab.texts(css("h2")) == ["The Goblet"]
  }
}

test "a link that names no puzzle says so, until the next move" {
  tab = open_tab("/?urn=3")
  stack(tab, [1])
  tab.visit(each("/?urn=large-4821.", "/?urn=13", "/?urn=large-100000"))
  expect message(tab) == "That link doesn't name a puzzle, so here is The Goblet."
  expect tab.address() == "/?urn=3" and tab.count(css(".stacked-ring")) == 1
  tab.click("Take off ring 1")
  expect message(tab) == "Pick a ring from the shelf to begin the urn."
}

test "an address that asks for no puzzle isn't called a broken link" {
  tab = open_tab("/?urn=3")
  tab.visit(each("/", "/?urn=", "/?urn", "/?from=mail"))
  expect message(tab) == "Pick a ring from the shelf to begin the urn."
  expect tab.address() == "/?urn=3"
}

test "a broken link says so even if the puzzle that opens has been won" {
  tab = open_tab("/")
  stack(tab, [1, 3, 2])
  pour_all(tab)
  tab.visit("/?urn=vase")
  expect message(tab) == "That link doesn't name a puzzle, so here is The Beaker."
  expect tab.count(css(".fired .band")) == 2 and tab.texts(css(".tally")) == ["1/12"]
}

test "a broken link names the fresh pile that opens, or the first urn if none has been played" {
  tab = open_tab("/?urn=small-")
  expect message(tab) == "That link doesn't name a puzzle, so here is The Beaker."
  for address in ["/?urn=small-0", "/?urn=small-"] { tab.visit(address) }
  expect message(tab) == "That link doesn't name a puzzle, so here is Pile No. 0."
}

// What can happen to a puzzle's code on its way to a friend.
type Mishap = added_before(Text) | added_after(Text) | cut_short(u8) | retyped(Text)

fn after(mishap: Mishap, code: Str) -> Text {
  match mishap {
    :added_before(extra) => extra + code
    :added_after(extra) => code + extra
    :cut_short(size) => code.first_bytes(Int(size) % code.size)
    :retyped(text) => text
  }
}

test "any link opens the puzzle that it names, or else says so and changes nothing that's saved" (
  played: Choice,
  stacked: u8,
  has_won: Bool,
  sent: Choice,
  mishap: Mishap,
) {
  set_time_limit(6m)
  puzzle = played.puzzle()
  urn = puzzle.design[..puzzle.design.size - Int(stacked) % (puzzle.design.size + 1)]
  tab = open_with(played.code(), urn, has_won: has_won)
  kept = tab.stored(:local, "measuring-urn")
  (usual_message, picture) = (message(tab), tab.name_of(css(".stage")))

  code = after(mishap, sent.code())
  tab.visit("/?urn={code.percent_encode()}")
  if choice.parse(code) is some(named) {
    expect tab.texts(css("h2")) == [named.puzzle().name] and not message(tab).contains("link")
  } else {
    apology = "That link doesn't name a puzzle, so here is {puzzle.name}."
    expect message(tab) == if code.is_empty() { usual_message } else { apology }
    expect tab.address() == "/?urn={played.code()}" and tab.name_of(css(".stage")) == picture
    expect tab.stored(:local, "measuring-urn") == kept
  }
}

test "a win leads to the next urn, and is still turning when the player comes back" {
  tab = open_tab("/")
  stack(tab, [1, 3, 2])
  pour_all(tab)
  tab.click("Next urn")
  expect tab.texts(css("h2")) == ["The Honey Pot"]
  expect message(tab) == "Pick a ring from the shelf to begin the urn."
    and not tab.is_visible("Next urn")
  tab.back()
  expect tab.texts(css("h2")) == ["The Beaker"] and tab.count(css(".fired .band")) == 2
}
