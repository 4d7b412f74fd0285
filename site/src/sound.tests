import test_tabs { open_tab }
import ./testing/playing { pour_all, stack }

test "the sound stays off once it has been turned off" with test_tabs {
  tab = open_tab("/")
  tab.click("Turn the sound off")
  tab.reload()
  tab.click("Turn the sound on")
  expect tab.is_visible("Turn the sound off")
}

type Listener {}

Listener is Speaker {
  fn play(self, _tone: Tone) {}
}

// What's been heard, apart from the short clinks and bubbles. A thud is a tone that falls.
fn verdicts() -> List<Text> {
  tones = Speaker.play.calls.map(call => call.args.tone).filter(heard => heard.seconds > 0.2)
  tones.map(heard => if heard.bend < 1.0 { "thud" } else { "{heard.pitch.to_fixed(0)} Hz" })
}

test "a jug that meets its line chimes, one that misses thuds, and a win plays the scale"
    with test_tabs, Speaker = Listener {} {
  tab = open_tab("/")
  stack(tab, [1, 2])
  pour_all(tab)
  expect verdicts() == ["523 Hz", "thud"]

  tab.click("Take off ring 2")
  stack(tab, [3, 2])
  pour_all(tab)
  expect verdicts()[2..4] == ["523 Hz", "587 Hz"]
  expect verdicts()[4..] == ["523 Hz", "587 Hz", "659 Hz", "784 Hz", "880 Hz", "1047 Hz"]
}

test "nothing is heard while the sound is off" with test_tabs, Speaker = Listener {} {
  tab = open_tab("/")
  tab.click("Turn the sound off")
  stack(tab, [1, 3, 2])
  pour_all(tab)
  expect Speaker.play.calls.is_empty()
}
