import test_tabs { css, wait }
import ./rules/collection
import ./testing/playing { damage, message, open_olive_jar, open_with }
import ./testing/sentences { damage_warning, link_apology, link_warning, link_welcome }

with test_tabs

test "a word about a link or about damage stays until a move, a hint, a pour or another puzzle" {
  set_time_limit(120s)
  (address, is_damaged, sentence) = each(
    ("/?urn=%", false, "That link doesn't name a puzzle, so here is The Beaker."),
    ("/?urn=1&wheel=2", false, link_warning),
    ("/?urn=1&wheel=x", false, link_apology),
    ("/?urn=4&wheel=2f&board=5", true, "{link_welcome} {damage_warning}"),
    ("/?urn=4&wheel=x", true, "{link_apology} {damage_warning}"),
  )

  tab = if is_damaged {
    open_olive_jar()
  } else {
    open_with("1", collection.numbered(1).design[..1])
  }

  if is_damaged { damage(tab, `"wins":[`, `"wins":[0,`) }
  tab.visit(address)
  for button in ["Share", "Cabinet", "Close", "Turn the sound on", "Turn the sound off"] {
    tab.click(button)
  }

  wait(1m)
  expect message(tab) == sentence

  each(tab.press("f"), tab.press("h"), tab.press("p"), {
    tab.click("Cabinet")
    tab.click(css(".cabinet li:nth-child(2) a"))
    expect message(tab) == "Pick a ring from the shelf to begin the urn."

    // A link that was read is still in its address, so Back would rightly welcome it again.
    if not sentence.starts_with(link_welcome) { tab.back() }
  })

  expect not message(tab).contains("link") and not message(tab).contains(damage_warning)
}
