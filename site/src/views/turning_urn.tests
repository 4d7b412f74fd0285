import math { pi }
import test_tabs { BrowserTab, css, wait }
import ../rules/collection
import ../testing/playing { open_with }
import ../testing/reading { nth, numbers }

with test_tabs

// How far the wheel has turned, by where its first mark is. At 0, that faces the eye.
fn wheel_angle(tab: BrowserTab) -> F64 {
  x = numbers(tab, ".wheel-mark:first-child", "cx")[0]
  y = numbers(tab, ".wheel-mark:first-child", "cy")[0]
  x.atan2((y - 10.0) / profile.tilt)
}

fn is_same_angle(a: F64, b: F64) -> Bool { (a - b).cos() > 0.999 }

// A motif's transform narrows it by the cosine of its angle, and slants it by the sine.
fn motif_angles(tab: BrowserTab) -> List<F64> {
  List.filled_by(tab.count(css(".fired .gilding")), at => {
    matrix = numbers(tab, ".fired > {nth(".gilding", at)}", "transform")
    (-matrix[1] / profile.tilt).atan2(matrix[0])
  })
}

fn open_the_finished_beaker() -> BrowserTab {
  tab = open_with("1", collection.numbered(1).design, has_won: true)
  tab.set_frame_rate(20)
  tab
}

test "the wheel keeps turning, once round in nine seconds" {
  tab = open_the_finished_beaker()
  wait(1s)
  start = wheel_angle(tab)
  for third in 1..=4 {
    wait(3s)
    expect is_same_angle(wheel_angle(tab), start + tau * F64(third) / 3.0)
  }
}

test "each ring's gilding turns with the wheel, and shows only on the near side" {
  tab = open_the_finished_beaker()
  for _ in 0..3 {
    wait(300ms)
    (wheel, motifs) = (wheel_angle(tab), motif_angles(tab))
    expect motifs.count(angle => is_same_angle(angle, wheel)) == 3
    expect motifs.all(angle => angle.abs() <= pi / 2.0)
  }
}

test "the handles turn with the wheel, one behind the urn and one in front" {
  tab = open_the_finished_beaker()
  for _ in 0..6 {
    wait(1500ms)
    behind = numbers(tab, ".fired > path.clay:has(~ .glaze)", "d")
    in_front = numbers(tab, ".fired > .glaze ~ path.clay", "d")

    // The handles are a quarter turn from the first mark. They leave the wall 100 from its axis.
    wheel = wheel_angle(tab)
    expect in_front[0].is_near(-100.0 * wheel.cos() * wheel.sin().sign(), 1.0)
    expect behind[0] == -in_front[0] and behind[1] < in_front[1]
  }
}
