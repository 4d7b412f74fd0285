import test_tabs { BrowserTab, becomes_true, css, open_tab, wait }
import ../rules/collection
import ../testing/layout { screens }
import ../testing/playing { lift_each, lines, message, open_with, share, stack }
import ../testing/sentences { link_welcome }

with test_tabs

test "Share copies the urn, and leaves it and what can be undone as they were" {
  tab = open_tab("/?urn=12")
  tab.click("Flip ring 6")
  stack(tab, [6, 11, 9, 3])
  unflipped = tab.attribute("Stack ring 4", "aria-description")
  tab.click("Flip ring 4")
  (said, kept) = (message(tab), tab.stored(:local, "measuring-urn"))
  expect not tab.is_visible("Link copied.")

  expect share(tab) == "?urn=12&wheel=6f-11-9-3" and tab.is_visible("Link copied.")
  expect lines(tab) == ["15", "24"] and message(tab) == said and tab.count(css("dialog")) == 0
  expect tab.address() == "/?urn=12" and tab.stored(:local, "measuring-urn") == kept
  expect tab.attribute("Stack ring 4", "aria-description") != unflipped
  tab.click("Undo")
  expect tab.attribute("Stack ring 4", "aria-description") == unflipped
  expect lines(tab) == ["15", "24"]
}

test "Share copies the piece the way up that it stands, and a plain address once it has gone" {
  tab = open_tab("/?urn=3")
  lift_each(tab, [3, 1, 4])
  expect share(tab) == "?urn=3&board=4-1f-3"
  tab.click("Turn over")
  expect share(tab) == "?urn=3&board=3f-1-4"
  tab.click("Start over")
  expect share(tab) == "?urn=3"
}

test "the link is a whole address, without whatever else was in the sender's" {
  tab = open_tab("/?from=mail&urn=3#top")
  tab.click("Share")
  (_, some(rest)) = (tab.copied() else "").cut_text("://") else panic("the link has no scheme")
  (host, path) = rest.cut('/')
  expect not host.is_empty() and path == "?urn=3"
}

test "Share works during a pour and after a win, and disturbs neither" {
  tab = open_with("1", collection.numbered(1).design)
  tab.set_frame_rate(10)
  tab.click("Pour")
  wait(600ms)
  expect share(tab) == "?urn=1&wheel=1-3-2" and message(tab) == "Pouring the honey jug…"
  expect becomes_true(16s, () => tab.is_enabled("Pour"))
  expect share(tab) == "?urn=1&wheel=1-3-2" and tab.count(css(".fired .band")) == 2
  expect message(tab) == "It measures true, just as the potter meant."
}

test "Share is in reach at any size" {
  set_time_limit(120s)
  tab = open_tab("/?urn=10")
  for (width, height) in screens {
    tab.resize(width, height)
    button = tab.bounding_box("Share")
    expect button.x + button.width <= F64(width) and not tab.overflows_horizontally(css("html"))
    expect not button.overlaps(tab.bounding_box(css("h1")))
  }
}

type Refusal {}

Refusal is Copier {
  fn write(self, _text: Str) -> Copier.write { :refused }
}

test "a link that the browser won't copy is shown, ready to be copied by hand"
    with Copier = Refusal {} {
  address = "/?urn=12&wheel=6f-11-9-3&board=1f-2f-10-5"
  tab = open_tab(address)
  tab.resize(320, 568)
  tab.click("Share")
  field = css("dialog textarea")
  expect tab.value(field).ends_with(address) and tab.is_focused(field)
  box = tab.bounding_box(field)
  expect box.x >= 0.0 and box.x + box.width <= 320.0
  expect not [css("html"), css("dialog"), field].any(part => tab.overflows_horizontally(part))
  expect not tab.is_visible("Link copied.")
  tab.press("escape")
  expect tab.count(css("dialog")) == 0 and tab.is_focused("Share")
  expect message(tab) == link_welcome
}

// The urn, the piece, and which way up each of their rings is.
fn rings_in_use(tab: BrowserTab, pile_size: Int) -> List<Text?> {
  var seen: List<Text?> = [tab.name_of(css(".stage")), tab.texts(css(".board [aria-live]"))[0]]
  for number in 1..=pile_size {
    for label in ["Take off ring {number}", "Return ring {number}"] {
      if tab.is_visible(label) {
        seen.extend([label, tab.attribute(label, "aria-description")])
      }
    }
  }

  seen
}

test "at each step of a game, a friend sees the rings that the sender has" {
  set_time_limit(120s)

  // In the large pile, ring 9 is the twin of ring 3.
  (code, first, pile_size) = each(("8", 8, 8), ("small-2027", 2, 6), ("large-2027", 9, 12))
  (sender, friend) = (open_with(code, []), open_tab("/", browser: "friend"))
  stack(sender, [first])
  for key in ["f", "l", "h", "h", "h", "l", "l", "t", "h", "o"] {
    sender.press(key)
    sent = share(sender)
    friend.visit("/{sent}")
    expect rings_in_use(friend, pile_size) == rings_in_use(sender, pile_size)
    expect share(friend) == sent
  }
}
