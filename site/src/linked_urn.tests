// Opening a link that lists an urn or a piece, and what becomes of the player's own.
import test_tabs { BrowserTab, css, open_tab }
import ./rules/collection
import ./testing/playing { figures, lines, message, open_with, piece_is, pour_all, share, stack }
import ./testing/sentences { link_apology, link_warning, link_welcome }

with test_tabs

test "a link sets out its urn and its piece, ready to play on" {
  tab = open_tab("/?urn=12&wheel=6f-11&board=9-3-1f")
  expect message(tab) == link_welcome and tab.is_disabled("Undo")
  expect tab.name_of(css(".stage")) == "An urn of 2 rings, with no lines"
  expect tab.is_visible("Take off ring 6") and tab.is_visible("Take off ring 11")
  expect piece_is(tab, "rings 9, 3 and 1") and figures(tab) == ["5", "9", "12", "8"]
  expect tab.texts(css(".board .rim-stamp")) == ["3", "6"]
  tab.click("Put on")
  expect lines(tab) == ["15", "24", "36"] and share(tab) == "?urn=12&wheel=6f-11-9-3-1f"
  tab.click("Undo")
  expect share(tab) == "?urn=12&wheel=6f-11&board=9-3-1f"
}

test "a link can be to a fresh pile, and a hint goes on from it" {
  tab = open_tab("/?urn=medium-4821&wheel=2f-4")
  expect tab.texts(css("h2")) == ["Pile No. 4821"] and lines(tab) == ["3", "15"]
  tab.click("Hint")
  expect lines(tab) == ["3", "20"] and share(tab) == "?urn=medium-4821&wheel=2f-4f"
  expect message(tab) == "One ring was upside down, so it's been flipped."
}

test "an empty list and a needless f do no harm, and a link's urn can go on to win" {
  tab = open_tab("/?urn=1&wheel=1-3f&board=")
  expect lines(tab) == ["4"] and tab.count(css(".piece-ring")) == 0
  expect share(tab) == "?urn=1&wheel=1-3"
  stack(tab, [2])
  pour_all(tab)
  expect tab.count(css(".fired")) == 1 and tab.texts(css(".tally")) == ["1/12"]
}

test "a link whose urn can't be read opens its puzzle bare, and says so" {
  (address, said) = each(
    ("/?urn=1&wheel=1-x", link_apology),
    ("/?urn=1&wheel=4", link_apology),
    ("/?urn=1&wheel=1&board=2-", link_apology),
    ("/?urn=1&wheel=1-2f", link_apology),
    ("/?urn=1&wheel=3&board=3", link_apology),
    ("/?urn=1&wheel=%", link_apology),
    ("/?urn=13&wheel=1", "That link doesn't name a puzzle, so here is The Beaker."),
    ("/?wheel=1", "Pick a ring from the shelf to begin the urn."),
  )

  tab = open_tab(address)
  expect tab.texts(css("h2")) == ["The Beaker"] and message(tab) == said
  expect tab.count(css(".stacked-ring, .piece-ring")) == 0 and tab.address() == "/?urn=1"
}

// The Goblet, with a foot on the wheel and a ring on the board.
fn open_own_urn() -> BrowserTab {
  design = collection.numbered(3).design
  open_with("3", design[..2], piece: design[3..])
}

const own_urn = "?urn=3&wheel=2-4&board=3"

test "a link with no urn that can be read leaves the player's own on the wheel" {
  tab = open_own_urn()
  (usual, kept) = (message(tab), tab.stored(:local, "measuring-urn"))
  (lists, said) = each(("wheel=1&board=1", link_apology), ("wheel=&board=", usual))
  tab.visit("/?urn=3&{lists}")
  expect message(tab) == said and share(tab) == own_urn
  expect tab.stored(:local, "measuring-urn") == kept
}

test "a link shows just its own rings, and a look at them or a missed pour costs the player nothing" {
  tab = open_own_urn()
  kept = tab.stored(:local, "measuring-urn")
  for sent in ["?urn=3&board=1", "?urn=3&wheel=1"] {
    tab.visit("/{sent}")
    tab.reload()
    expect share(tab) == sent and message(tab) == link_warning
  }

  pour_all(tab)
  expect tab.stored(:local, "measuring-urn") == kept
  tab.click("Cabinet")
  tab.click(css(".cabinet li:nth-child(3) a"))
  expect share(tab) == own_urn
  tab.back()
  expect share(tab) == "?urn=3&wheel=1"
}

test "a move makes a link's urn the player's, which a reload keeps and Undo gives up" {
  tab = open_own_urn()
  tab.visit("/?urn=3&wheel=1")
  tab.press("l")
  expect tab.address() == "/?urn=3"
  if each(false, true) {
    for _ in 0..2 { tab.click("Undo") }
    expect tab.is_disabled("Undo")
    tab.reload()
    expect share(tab) == own_urn
  } else {
    tab.reload()
    expect share(tab) == "?urn=3&board=1" and not message(tab).contains("link")
  }
}

// Takes seven hints in the last urn, and opens a link to its first two rings.
fn open_link_over_seven_rings() -> BrowserTab {
  tab = open_with("12", [])
  for _ in 0..7 { tab.press("h") }
  expect lines(tab) == ["15", "24", "36", "49", "57"]
  tab.visit("/?urn=12&wheel=6f-11")
  tab
}

const seven_rings = "?urn=12&wheel=6f-11-9-3-1f-2f-10"

test "a flip on the shelf, or one that changes nothing, leaves the player's own urn saved" {
  tab = open_link_over_seven_rings()
  tab.click("Flip ring 4")
  tab.press("f")
  tab.reload()
  expect tab.address() == "/?urn=12&wheel=6f-11" and share(tab) == "?urn=12&wheel=6f-11"
  expect message(tab) == link_warning
  tab.visit("/?urn=12")
  expect share(tab) == seven_rings
}

test "undoing a flip on the shelf leaves the player's own urn saved too" {
  tab = open_own_urn()
  tab.visit("/?urn=3&board=4")
  for button in ["Flip ring 1", "Undo"] { tab.click(button) }
  expect tab.address() == "/?urn=3&board=4"
  tab.visit("/?urn=3")
  expect share(tab) == own_urn
}

test "all of the warning shows on a small phone" {
  tab = open_link_over_seven_rings()
  tab.resize(320, 568)
  (niche, said) = (tab.bounding_box(css(".niche")), tab.bounding_box(css(".message")))
  expect message(tab) == link_warning and not tab.overflows_horizontally(css(".message"))
  expect niche.y <= said.y and said.y + said.height <= niche.y + niche.height
}

test "stacking a ring on a link's urn replaces the player's own, as the warning says" {
  tab = open_link_over_seven_rings()
  stack(tab, [9])
  expect tab.address() == "/?urn=12" and lines(tab) == ["15"]
  if each(false, true) {
    for _ in 0..2 { tab.click("Undo") }
    expect share(tab) == seven_rings
  } else {
    tab.reload()
    expect share(tab) == "?urn=12&wheel=6f-11-9"
  }
}

test "a hint that says to pour leaves the player's own urn saved, and the win replaces it" {
  tab = open_tab("/?urn=1")
  stack(tab, [1])
  tab.visit("/?urn=1&wheel=1")
  expect message(tab) == link_welcome
  tab.visit("/?urn=1&wheel=1-3-2")
  tab.click("Hint")
  expect message(tab) == "This urn is right as it stands. Pour!"
  tab.visit("/?urn=1")
  expect share(tab) == "?urn=1&wheel=1"

  tab.visit("/?urn=1&wheel=1-3-2")
  pour_all(tab)
  expect tab.texts(css(".tally")) == ["1/12"]
  tab.reload()
  expect share(tab) == "?urn=1&wheel=1-3-2" and tab.count(css(".fired")) == 1
}

type Key = f | backspace | l | o | t | h | p
type GobletRing = Int where 1 <= it <= 4
type Step = press(Key) | pick(GobletRing) | flip(GobletRing) | lift(GobletRing) | undo | reload

fn take_step(tab: BrowserTab, step: Step) {
  match step {
    :press(:p) => if tab.is_enabled("Pour") { pour_all(tab) }
    :press(key) => tab.press(key.name)
    :pick(ring) => tab.fire_event(css(".shelf li:nth-child({ring}) .ring"), "click")
    :flip(ring) => if tab.is_visible("Flip ring {ring}") { tab.click("Flip ring {ring}") }
    :lift(ring) => tab.click("Lift ring {ring}")
    :undo => tab.press("ctrl+z")
    :reload => tab.reload()
  }
}

// Ring 4 is the same either way up, and the last of these wins.
table Sent | lists: Str {
  urn      | "wheel=2-4"
  piece    | "board=4"
  both     | "wheel=3&board=1"
  win      | "wheel=2-4-1-3"
}

test "whatever is pressed, the player's own urn is replaced just when the link's changes or wins" (
  sent: Sent,
  steps: [Step; 3],
) {
  set_time_limit(6m)
  tab = open_own_urn()
  kept = tab.stored(:local, "measuring-urn")
  address = "?urn=3&{sent.lists}"
  tab.visit("/{address}")
  for step in steps {
    take_step(tab, step)
    shown = share(tab)
    if shown != address or tab.count(css(".fired")) == 1 {
      expect tab.address() == "/?urn=3"
      tab.reload()
      expect share(tab) == shown
      return
    }

    expect tab.address() == "/{address}" and tab.stored(:local, "measuring-urn") == kept
  }
}

test "a link warns just when it shows something else in place of the player's own rings" {
  tab = open_tab("/?urn=small-250")
  tab.click("Turn the sound off")

  // In this pile, ring 3 is just like ring 2, but lies the other way up.
  (buttons, sent, said): (List<Str>, Str, Str) = each(
    ([], "wheel=2", link_welcome),
    (["Stack ring 3"], "wheel=3", link_welcome),
    (["Stack ring 3"], "wheel=2f", link_welcome),
    (["Stack ring 3"], "wheel=2", link_warning),
    (["Stack ring 2", "Lift ring 1"], "wheel=2&board=1", link_welcome),
    (["Stack ring 2", "Lift ring 1"], "wheel=2", link_warning),
    (["Stack ring 2"], "wheel=2&board=1", link_warning),
    (["Stack ring 2"], "board=2", link_warning),
    (["Lift ring 1"], "wheel=2", link_warning),
  )

  for button in buttons { tab.fire_event(button, "click") }
  tab.visit("/?urn=small-250&{sent}")
  expect message(tab) == said
}

test "a link's winning urn is fired and kept only once it has been poured" {
  tab = open_tab("/?urn=1&wheel=1-3-2")
  tab.reload()
  expect tab.count(css(".fired")) == 0 and tab.texts(css(".tally")) == ["0/12"]
  pour_all(tab)
  expect message(tab) == "It measures true, just as the potter meant."
  tab.reload()
  expect tab.count(css(".fired")) == 1 and tab.texts(css(".tally")) == ["1/12"]

  tab.visit("/?urn=1&wheel=2")
  expect tab.count(css(".fired")) == 0 and tab.texts(css(".tally")) == ["1/12"]
}

test "a link to the player's own win is fired, but Undo brings it back unfired until a reload" {
  tab = open_tab("/?urn=1")
  stack(tab, [1, 3, 2])
  pour_all(tab)
  tab.visit("/?urn=1&wheel=1-3-2")
  expect tab.count(css(".fired")) == 1 and message(tab) == link_welcome

  tab.visit("/?urn=1&wheel=2")
  expect message(tab) == link_warning
  tab.click("Undo")
  expect tab.address() == "/?urn=1" and share(tab) == "?urn=1&wheel=1-3-2"
  expect lines(tab) == ["4", "14"] and tab.count(css(".fired")) == 0
  tab.reload()
  expect tab.count(css(".fired")) == 1
}

test "a link that's opened in a second tab doesn't disturb the urn that's being made in the first" {
  first = open_own_urn()
  second = open_tab("/?urn=3&wheel=1")
  first.press("backspace")
  for tab in [first, second] { tab.reload() }
  expect share(first) == "?urn=3&wheel=2&board=3" and share(second) == "?urn=3&wheel=1"
}
