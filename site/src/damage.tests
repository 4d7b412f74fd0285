// What the page does with a damaged save.
import test_tabs { css, open_tab }
import ./rules/collection
import ./testing/playing {
  damage, lift_each, lines, message, open_olive_jar, open_with, pour_all, share, stack,
}
import ./testing/sentences { damage_warning, link_warning }

with test_tabs

test "a damaged urn is dropped alone, and the page says so once" {
  tab = open_tab("/?urn=1")
  stack(tab, [1, 3, 2])
  pour_all(tab)
  tab.visit("/?urn=3")
  stack(tab, [2, 4])
  usual = message(tab)
  tab.visit("/?urn=2")
  stack(tab, [2])
  damage(tab, `"cups":9`, `"cups":21`)
  tab.reload()
  expect tab.texts(css("h2")) == ["The Honey Pot"] and tab.count(css(".stacked-ring")) == 0
  expect tab.texts(css(".tally")) == ["1/12"] and message(tab) == damage_warning
  expect (tab.stored(:local, "measuring-urn.unread") else "").contains(`"cups":21`)

  tab.click("Cabinet")
  tab.click(css(".cabinet li:nth-child(3) a"))
  for _ in 0..2 {
    expect share(tab) == "?urn=3&wheel=2-4" and lines(tab) == ["3"] and message(tab) == usual
    tab.reload()
  }
}

test "a save that can't be read at all starts the game again, and the page says so" {
  tab = open_with("1", collection.numbered(1).design, has_won: true)
  broken_link = "That link doesn't name a puzzle, so here is The Beaker."
  (kept, said) = each<(Text?, Text)>(("\{", "{broken_link} {damage_warning}"), (none, broken_link))
  tab.store(:local, "measuring-urn", kept)
  tab.visit("/?urn=13")
  expect tab.texts(css("h2")) == ["The Beaker"] and tab.count(css(".stacked-ring, .fired")) == 0
  expect tab.texts(css(".tally")) == ["0/12"] and message(tab) == said
}

test "of one puzzle's urn, piece and win, only the one that's damaged goes" {
  tab = open_olive_jar()
  is_set_aside = each(false, true)
  if is_set_aside { tab.visit("/?urn=1") }
  urn = if is_set_aside { `"set_aside":{"4":[` } else { `"on_wheel":{"code":"4","rings":[` }
  (start, left, tally) = each(
    (urn, "board=5", "1/12"),
    (`"pieces":{"4":[`, "wheel=2f", "1/12"),
    (`"wins":[{"code":"4","rings":[`, "wheel=2f&board=5", "0/12"),
  )

  damage(tab, start, "{start}0,")
  tab.visit(if is_set_aside { "/?urn=4" } else { "/" })
  expect message(tab) == damage_warning
  for _ in 0..2 {
    expect share(tab) == "?urn=4&{left}" and tab.texts(css(".tally")) == [tally]
    tab.reload()
    expect not message(tab).contains(damage_warning)
  }
}

test "a link's warning and the damage's are both given, and Undo clears them" {
  tab = open_tab("/?urn=1")
  stack(tab, [1, 3, 2])
  pour_all(tab)
  tab.visit("/?urn=3")
  stack(tab, [2, 4])
  damage(tab, `"wins":[`, `"wins":[0,`)
  tab.visit("/?urn=3&wheel=1")
  expect message(tab) == "{link_warning} {damage_warning}"
  expect tab.texts(css(".tally")) == ["1/12"]
  tab.click("Undo")
  expect share(tab) == "?urn=3&wheel=2-4"
  expect message(tab) == "The urn holds 6 cups. The next ring needs a rim of 2."
}

test "a damaged number that a ring could have cuts the urn short, with no warning" {
  tab = open_tab("/?urn=3")
  stack(tab, [2, 4])
  lift_each(tab, [3])
  damage(tab, `"cups":2}`, `"cups":3}`)
  tab.reload()
  expect share(tab) == "?urn=3&wheel=2&board=3"
  expect message(tab) == "The urn holds 4 cups. The next ring needs a rim of 2."
}

test "damage that's done while the page is open is reported before a move can drop it" {
  tab = open_olive_jar()
  for kept in [`{"wins":[0]}`, "\{"] {
    tab.store(:local, "measuring-urn", kept)
    expect message(tab) == damage_warning
  }
}

test "a saved urn counts only as far as the rules allow" {
  tab = open_tab("/?urn=2")
  first = `{"shape":{"bottom":3,"top":4},"cups":6,"line":4}`
  forged = `{"shape":{"bottom":4,"top":4},"cups":12,"line":8}`
  urn = "\{\"code\":\"1\",\"rings\":[{first},{forged}]}"
  tab.store(:local, "measuring-urn", "\{\"on_wheel\":{urn},\"wins\":[{urn}]}")
  tab.visit("/")
  expect message(tab) == "The urn holds 6 cups. The next ring needs a rim of 4."
}

test "the game can be played when what's saved is unreadable, or nothing can be saved" {
  tab = open_tab("/")
  tab.store(:local, "measuring-urn", "not JSON")
  tab.set_storage_full(true)
  tab.reload()
  stack(tab, [1, 3, 2])
  pour_all(tab)
  expect tab.count(css(".fired")) == 1
}
