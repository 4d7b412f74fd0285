import json
import test_tabs { BrowserTab, css, open_tab, wait }
import ./rules/collection
import ./rules/records { SavedUrn }
import ./testing/playing {
  figures, lift_each, lines, message, open_with, piece_is, pour_all, share, stack,
}

with test_tabs

test "the address chooses the puzzle, and a bad one falls back on the last that was played" {
  tab = open_tab("/")
  expect tab.address() == "/?urn=1"
  tab.visit("/?urn=3")
  expect tab.texts(css("h2")) == ["The Goblet"] and tab.texts(css(".jugs text")) == ["3", "7", "11"]
  for address in ["/", "/?urn=13", "/?urn=0", "/?urn=vase", "/?urn=huge-4", "/?urn=small--1"] {
    tab.visit(address)
    expect tab.address() == "/?urn=3" and tab.texts(css("h2")) == ["The Goblet"]
  }
}

test "a link that names no puzzle says so, until the next move" {
  tab = open_tab("/?urn=3")
  stack(tab, [1])
  tab.visit(each("/?urn=large-4821.", "/?urn=13", "/?urn=large-100000"))
  expect message(tab) == "That link doesn't name a puzzle, so here is The Goblet."
  expect tab.address() == "/?urn=3" and tab.count(css(".stacked-ring")) == 1
  tab.click("Take off ring 1")
  expect message(tab) == "Pick a ring from the shelf to begin the urn."
}

test "an address that asks for no puzzle isn't called a broken link" {
  tab = open_tab("/?urn=3")
  tab.visit(each("/", "/?urn=", "/?urn", "/?from=mail"))
  expect message(tab) == "Pick a ring from the shelf to begin the urn."
  expect tab.address() == "/?urn=3"
}

test "a broken link says so even if the puzzle that opens has been won" {
  tab = open_tab("/")
  stack(tab, [1, 3, 2])
  pour_all(tab)
  tab.visit("/?urn=vase")
  expect message(tab) == "That link doesn't name a puzzle, so here is The Beaker."
  expect tab.count(css(".fired .band")) == 2 and tab.texts(css(".tally")) == ["1/12"]
}

test "a broken link names the fresh pile that opens, or the first urn if none has been played" {
  tab = open_tab("/?urn=small-")
  expect message(tab) == "That link doesn't name a puzzle, so here is The Beaker."
  for address in ["/?urn=small-0", "/?urn=small-"] { tab.visit(address) }
  expect message(tab) == "That link doesn't name a puzzle, so here is Pile No. 0."
}

test "the word about a broken link stays until a move, a hint, a pour or another puzzle" {
  tab = open_with("1", collection.numbered(1).design[..1])
  tab.visit("/?urn=%")
  for button in ["Cabinet", "Close", "Turn the sound on", "Turn the sound off"] {
    tab.click(button)
  }

  wait(1m)
  expect message(tab) == "That link doesn't name a puzzle, so here is The Beaker."

  each(tab.press("f"), tab.press("h"), tab.press("p"), {
    tab.click("Cabinet")
    tab.click(css(".cabinet li:nth-child(2) a"))
    expect message(tab) == "Pick a ring from the shelf to begin the urn."
    tab.back()
  })

  expect not message(tab).contains("link")
}

// What can happen to a puzzle's code on its way to a friend.
type Mishap = added_before(Text) | added_after(Text) | cut_short(u8) | retyped(Text)

fn after(mishap: Mishap, code: Str) -> Text {
  match mishap {
    :added_before(extra) => extra + code
    :added_after(extra) => code + extra
    :cut_short(size) => code.first_bytes(Int(size) % code.size)
    :retyped(text) => text
  }
}

test "any link opens the puzzle that it names, or else says so and changes nothing that's saved" (
  played: Choice,
  stacked: u8,
  has_won: Bool,
  sent: Choice,
  mishap: Mishap,
) {
  set_time_limit(6m)
  puzzle = played.puzzle()
  urn = puzzle.design[..puzzle.design.size - Int(stacked) % (puzzle.design.size + 1)]
  tab = open_with(played.code(), urn, has_won: has_won)
  kept = tab.stored(:local, "measuring-urn")
  (usual_message, picture) = (message(tab), tab.name_of(css(".stage")))

  code = after(mishap, sent.code())
  tab.visit("/?urn={code.percent_encode()}")
  if choice.parse(code) is some(named) {
    expect tab.texts(css("h2")) == [named.puzzle().name] and not message(tab).contains("link")
  } else {
    apology = "That link doesn't name a puzzle, so here is {puzzle.name}."
    expect message(tab) == if code.is_empty() { usual_message } else { apology }
    expect tab.address() == "/?urn={played.code()}" and tab.name_of(css(".stage")) == picture
    expect tab.stored(:local, "measuring-urn") == kept
  }
}

test "an unfinished urn is still on the wheel after a reload, and a win needs its pour" {
  tab = open_tab("/")
  stack(tab, [1, 3, 2])
  tab.reload()
  expect tab.texts(css(".line-tag")) == ["4", "14"] and tab.count(css(".fired")) == 0
}

test "an unfinished urn is still there after a look at another puzzle" {
  tab = open_with("7", collection.numbered(7).design[..4])
  tab.click("Cabinet")
  tab.click(css(".cabinet li:nth-child(2) a"))
  tab.back()
  expect tab.count(css(".stacked-ring")) == 4 and tab.texts(css(".line-tag")) == ["18", "27"]
}

test "an unfinished urn outlasts a friend's link that's opened in another tab" {
  tab = open_with("7", collection.numbered(7).design[..4])
  open_tab("/?urn=small-5").press("h")
  tab.reload()
  expect tab.count(css(".stacked-ring")) == 4 and tab.texts(css(".line-tag")) == ["18", "27"]
}

test "a finished puzzle opens as it was left, and with its win if the wheel was left bare" {
  tab = open_with("1", collection.numbered(1).design, has_won: true)
  tab.press("backspace")
  for address in ["/?urn=2", "/?urn=1"] { tab.visit(address) }
  expect tab.count(css(".stacked-ring")) == 2

  tab.click("Start over")
  for address in ["/?urn=2", "/?urn=1"] { tab.visit(address) }
  expect tab.count(css(".fired .band")) == 2
}

test "a piece is saved with its puzzle's bare wheel, though that puzzle has been won" {
  tab = open_tab("/?urn=1")
  stack(tab, [1, 3, 2])
  pour_all(tab)
  lift_each(tab, [1])
  tab.visit("/?urn=2")
  expect tab.count(css(".piece-ring")) == 0
  tab.visit("/?urn=1")
  tab.reload()
  expect tab.count(css(".stacked-ring, .fired")) == 0 and tab.texts(css(".tally")) == ["1/12"]
  expect piece_is(tab, "rings 1, 3 and 2") and figures(tab) == ["4", "10", "5"]
  tab.click("Put on")
  expect lines(tab) == ["4", "14"] and tab.count(css(".fired, .band")) == 0
}

test "two tabs that are played by turns each keep their own puzzle's piece" {
  (first, second) = (open_tab("/?urn=1"), open_tab("/?urn=3"))
  lift_each(first, [2])
  lift_each(second, [3])
  lift_each(first, [3])
  stack(second, [2])
  for tab in [first, second] { tab.reload() }
  expect piece_is(first, "rings 3 and 2") and piece_is(second, "ring 3") and lines(second) == ["3"]
}

test "of two tabs on one puzzle, the one played last is saved, though the other got further" {
  first = open_tab("/?urn=12")
  first.click("Hint")
  second = open_tab("/?urn=12")
  for _ in 0..6 { second.click("Hint") }
  expect first.count(css(".stacked-ring")) == 1 and second.count(css(".stacked-ring")) == 7
  first.click("Hint")
  for tab in [first, second] {
    tab.reload()
    expect tab.count(css(".stacked-ring")) == 2 and share(tab) == "?urn=12&wheel=6f-11"
  }
}

test "after a reload, a ring may have traded places with one that's just like it" {
  tab = open_tab("/?urn=small-250")
  stack(tab, [3])
  for ring in ["3", "2f"] {
    expect share(tab) == "?urn=small-250&wheel={ring}"
    expect message(tab) == "The urn holds 3 cups. The next ring needs a rim of 4."
    tab.reload()
  }
}

test "a win leads to the next urn, and is still turning when the player comes back" {
  tab = open_tab("/")
  stack(tab, [1, 3, 2])
  pour_all(tab)
  tab.click("Next urn")
  expect tab.texts(css("h2")) == ["The Honey Pot"]
  expect message(tab) == "Pick a ring from the shelf to begin the urn."
    and not tab.is_visible("Next urn")
  tab.back()
  expect tab.texts(css("h2")) == ["The Beaker"] and tab.count(css(".fired .band")) == 2
}

test "leaving during a pour wins neither puzzle" {
  tab = open_tab("/")
  stack(tab, [1, 3, 2])
  pour_all(tab)
  tab.click("Next urn")
  stack(tab, [1])
  tab.click("Pour")
  tab.back()
  wait(10s)
  expect message(tab) == "It measures true, just as the potter meant."
  tab.forward()
  expect tab.count(css(".fired")) == 0 and tab.count(css(".band")) == 0
}

test "a puzzle can be poured at once, though the last was left in mid-stream" {
  tab = open_with("1", collection.numbered(1).design, has_won: true)
  tab.click("Next urn")
  for _ in 0..3 { tab.press("h") }
  tab.press("p")
  wait(600ms)
  expect tab.count(css(".stream")) == 1
  tab.back()
  expect tab.is_enabled("Pour")
  tab.press("p")
  expect message(tab) == "Pouring the honey jug…" and tab.count(css(".stream")) == 0
}

test "a saved urn counts only as far as the rules allow" {
  tab = open_tab("/?urn=2")
  first = `{"shape":{"bottom":3,"top":4},"cups":6,"line":4}`
  forged = `{"shape":{"bottom":4,"top":4},"cups":12,"line":8}`
  urn = "\{\"code\":\"1\",\"rings\":[{first},{forged}]}"
  tab.store(:local, "measuring-urn", "\{\"on_wheel\":{urn},\"wins\":[{urn}]}")
  tab.visit("/")
  expect message(tab) == "The urn holds 6 cups. The next ring needs a rim of 4."
}

test "a win is still read as it was first saved" {
  tab = open_tab("/?urn=2")
  rings = [
    `{"shape":{"bottom":3,"top":4,"belly":0},"cups":6,"line":4}`,
    `{"shape":{"bottom":4,"top":4,"belly":0},"cups":6,"line":null}`,
    `{"shape":{"bottom":4,"top":5,"belly":0},"cups":7,"line":2}`,
  ].join(",")
  tab.store(:local, "measuring-urn", "\{\"wins\":[\{\"code\":\"1\",\"rings\":[{rings}]}]}")
  tab.visit("/?urn=1")
  expect tab.count(css(".fired .band")) == 2 and tab.texts(css(".tally")) == ["1/12"]
}

test "two tabs that pour at the same time each keep their own win" {
  (first, second) = (open_tab("/?urn=1"), open_tab("/?urn=2"))
  first.click("Turn the sound off")
  for tab in [first, second] {
    tab.set_frame_rate(10)
    for _ in 0..3 { tab.press("h") }
  }

  for tab in [first, second] { tab.press("p") }

  wait(10s)
  for tab in [first, second] {
    expect tab.count(css(".fired")) == 1 and tab.texts(css(".tally")) == ["2/12"]
  }
}

test "the game can be played when what's saved is unreadable, or nothing can be saved" {
  tab = open_tab("/")
  tab.store(:local, "measuring-urn", "not JSON")
  tab.set_storage_full(true)
  tab.reload()
  stack(tab, [1, 3, 2])
  pour_all(tab)
  expect tab.count(css(".fired")) == 1
}

const warning = "Some of what was saved couldn't be read."

test "a damaged urn is dropped alone, and the page says so once" {
  tab = open_tab("/?urn=1")
  stack(tab, [1, 3, 2])
  pour_all(tab)
  tab.visit("/?urn=3")
  stack(tab, [2, 4])
  usual = message(tab)
  tab.visit("/?urn=2")
  stack(tab, [2])
  damage(tab, `"cups":9`, `"cups":21`)
  tab.reload()
  expect tab.texts(css("h2")) == ["The Honey Pot"] and tab.count(css(".stacked-ring")) == 0
  expect tab.texts(css(".tally")) == ["1/12"] and message(tab) == warning
  expect (tab.stored(:local, "measuring-urn.unread") else "").contains(`"cups":21`)

  tab.click("Cabinet")
  tab.click(css(".cabinet li:nth-child(3) a"))
  for _ in 0..2 {
    expect share(tab) == "?urn=3&wheel=2-4" and lines(tab) == ["3"] and message(tab) == usual
    tab.reload()
  }
}

// Changes the one place in what's saved that has this text, while the page isn't listening.
fn damage(tab: BrowserTab, whole: Str, damaged: Str) {
  kept = tab.stored(:local, "measuring-urn") else ""
  expect kept.split_text(whole).list().size == 2
  tab.store(:local, "measuring-urn", kept.replace(whole, damaged), is_heard: false)
}

test "a save that can't be read at all starts the game again, and the page says so" {
  tab = open_with("1", collection.numbered(1).design, has_won: true)
  broken_link = "That link doesn't name a puzzle, so here is The Beaker."
  (kept, said) = each<(Text?, Text)>(("\{", "{broken_link} {warning}"), (none, broken_link))
  tab.store(:local, "measuring-urn", kept)
  tab.visit("/?urn=13")
  expect tab.texts(css("h2")) == ["The Beaker"] and tab.count(css(".stacked-ring, .fired")) == 0
  expect tab.texts(css(".tally")) == ["0/12"] and message(tab) == said
}

// The Olive Jar has been won, and then had its top ring lifted to the board and two rings taken
// off.
fn open_olive_jar() -> BrowserTab {
  tab = open_with("4", collection.numbered(4).design, has_won: true)
  for key in ["l", "backspace", "backspace"] { tab.press(key) }
  tab
}

test "of one puzzle's urn, piece and win, only the one that's damaged goes" {
  tab = open_olive_jar()
  is_set_aside = each(false, true)
  if is_set_aside { tab.visit("/?urn=1") }
  urn = if is_set_aside { `"set_aside":{"4":[` } else { `"on_wheel":{"code":"4","rings":[` }
  (start, left, tally) = each(
    (urn, "board=5", "1/12"),
    (`"pieces":{"4":[`, "wheel=2f", "1/12"),
    (`"wins":[{"code":"4","rings":[`, "wheel=2f&board=5", "0/12"),
  )

  damage(tab, start, "{start}0,")
  tab.visit(if is_set_aside { "/?urn=4" } else { "/" })
  expect message(tab) == warning
  for _ in 0..2 {
    expect share(tab) == "?urn=4&{left}" and tab.texts(css(".tally")) == [tally]
    tab.reload()
    expect not message(tab).contains(warning)
  }
}

test "the warning follows any word about a link, until a move, a hint, a pour or another puzzle" {
  tab = open_olive_jar()
  damage(tab, `"wins":[`, `"wins":[0,`)
  (list, said) = each(
    ("2f&board=5", "Here's the urn from the link."),
    ("x", "That link's urn couldn't be read."),
  )
  tab.visit("/?urn=4&wheel={list}")
  for button in ["Share", "Cabinet", "Close"] { tab.click(button) }
  wait(1m)
  expect message(tab) == "{said} {warning}"

  each(tab.press("f"), tab.press("h"), tab.press("p"), {
    tab.click("Cabinet")
    tab.click(css(".cabinet li:nth-child(2) a"))
  })

  expect not message(tab).contains(warning)
}

test "a link's warning and the damage's are both given, and Undo clears them" {
  tab = open_tab("/?urn=1")
  stack(tab, [1, 3, 2])
  pour_all(tab)
  tab.visit("/?urn=3")
  stack(tab, [2, 4])
  damage(tab, `"wins":[`, `"wins":[0,`)
  tab.visit("/?urn=3&wheel=1")
  expect message(tab)
    == "Here's the urn from the link. Playing on replaces yours. Undo brings yours back. {warning}"
  expect tab.texts(css(".tally")) == ["1/12"]
  tab.click("Undo")
  expect share(tab) == "?urn=3&wheel=2-4"
  expect message(tab) == "The urn holds 6 cups. The next ring needs a rim of 2."
}

test "a damaged number that a ring could have cuts the urn short, with no warning" {
  tab = open_tab("/?urn=3")
  stack(tab, [2, 4])
  lift_each(tab, [3])
  damage(tab, `"cups":2}`, `"cups":3}`)
  tab.reload()
  expect share(tab) == "?urn=3&wheel=2&board=3"
  expect message(tab) == "The urn holds 4 cups. The next ring needs a rim of 2."
}

test "damage that's done while the page is open is reported before a move can drop it" {
  tab = open_olive_jar()
  for kept in [`{"wins":[0]}`, "\{"] {
    tab.store(:local, "measuring-urn", kept)
    expect message(tab) == warning
  }
}

test "an unexpected shape wins too, and each way is counted once" {
  tab = open_tab("/?urn=4")
  unexpected = "It measures true, in a shape that the potter never thought of!"

  // Rings 1 and 2 both hold 8 cups between rims of 3 and 5, but ring 1 has a belly.
  tab.click("Flip ring 1")
  stack(tab, [1, 4, 3, 5])
  for _ in 0..2 {
    pour_all(tab)
    expect message(tab) == "{unexpected} You've found 1 of the 2 ways."
  }

  tab.click("Take off ring 1")
  tab.click("Flip ring 2")
  stack(tab, [2, 4, 3, 5])
  pour_all(tab)
  expect message(tab) == "It measures true, just as the potter meant. You've found 2 of the 2 ways."
}

test "the ways are counted in a fresh pile too" {
  // Trying every stack of this pile finds three.
  tab = open_with("medium-16", Choice.fresh(:medium, 16).puzzle().design)
  pour_all(tab)
  expect message(tab) == "It measures true, just as the potter meant. You've found 1 of the 3 ways."
}

test "old wins of fresh piles are forgotten, but never those in the cabinet" {
  tab = open_tab("/")
  wins = [SavedUrn { code: "1", rings: collection.numbered(1).design }]
    + List.filled_by(50, seed => SavedUrn { code: "small-{seed}", rings: [] })
  tab.store(:local, "measuring-urn", "\{\"wins\":{json.encode(wins)}}")
  tab.visit("/?urn=small-777")
  for _ in 0..9 { tab.press("h") }
  pour_all(tab)

  kept =
    json.decode<Progress>(tab.stored(:local, "measuring-urn") else "").wins.map(win => win.code)
  expect kept.size == 51 and kept[..2] == ["1", "small-1"] and kept.last() == "small-777"
}
