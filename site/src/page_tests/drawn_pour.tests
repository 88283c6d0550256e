// The levels, the pale band, the stream and the stains are drawn where the numbers put them.
import test_tabs { BrowserTab, TestColor, wait }
import ./helpers { hold_space, ledger, open_game, pour }
import ./pixels { color, enlarge, is_dark }

with test_tabs

fn is_tea(color: TestColor) -> Bool { color.r > 130 and 60 < color.g < 150 and color.b < 70 }

fn is_red(color: TestColor) -> Bool { color.r > 150 and color.g < 60 }

fn is_china(color: TestColor) -> Bool { color.r > 190 and color.b > 200 }

fn is_pale_band(color: TestColor) -> Bool { color.r > 240 and 150 < color.b < 180 }

fn is_stained(color: TestColor) -> Bool { color.r - color.b > 70 }

test "the line and the tea are drawn at the heights that the numbers give" {
  tab = open_game()
  enlarge(tab)

  // 240 drops stand 62.3 above the table in a teacup, and 1,850 stand 238 above it in the pot.
  expect is_red(color(tab, -51.0, -62.3)) and is_china(color(tab, -45.0, -66.0))
  expect is_tea(color(tab, -288.0, -234.0)) and is_dark(color(tab, -288.0, -241.0))

  hold_space(tab, 1700ms)
  wait(3s)

  // These leave the cup's surface 39 above the table, and the pot's 230 above it.
  expect 114 <= ledger(tab).cups <= 120 and 1710 <= ledger(tab).pot <= 1725
  expect is_tea(color(tab, 0.0, -37.0)) and is_china(color(tab, 0.0, -41.0))
  expect is_tea(color(tab, -288.0, -226.0)) and is_dark(color(tab, -288.0, -233.0))
}

test "the pale band reaches the level that the tea then rises to" {
  tab = open_game(frames_a_second: 10)
  enlarge(tab)
  hold_space(tab, 1700ms)
  expect is_pale_band(color(tab, -25.0, -37.0)) and is_china(color(tab, -25.0, -41.0))
  wait(3s)
  expect is_tea(color(tab, -25.0, -37.0)) and is_china(color(tab, -25.0, -41.0))
}

// The camera follows the pot, so each cup comes to the first one's place in the picture.
test "the fourth cup has a pale band in practice, and then none in the test" {
  set_time_limit(2m)
  tab = open_game()
  tab.click("Practice")
  for is_practice in [true, false] {
    for _ in 0..3 {
      pour(tab, 2100ms)
      tab.press("right")
    }

    enlarge(tab)
    hold_space(tab, 1750ms)
    expect is_pale_band(color(tab, -25.0, -37.0)) == is_practice
    wait(3s)
    expect is_tea(color(tab, -25.0, -37.0))
    tab.resize(640, 600)
    if is_practice { tab.click("Back to the test") }
  }
}

// Whether there's tea about 150 above the table, between two points. Drips are far apart, so this
// looks at several heights.
fn is_tea_falling(tab: BrowserTab, from: Int, to: Int) -> Bool {
  for y in -160..-130 by 6 {
    for x in from..to by 4 {
      if is_tea(color(tab, F64(x), F64(y))) { return true }
    }
  }

  false
}

test "a slow stream falls from behind the lip, and a faster one arcs toward the cup" {
  set_time_limit(2m)
  tab = open_game(frames_a_second: 10)
  enlarge(tab)
  tab.key_down("space")
  wait(1400ms)
  expect is_tea_falling(tab, -180, -130) and not is_tea_falling(tab, -30, 30)
  wait(800ms)
  expect is_tea_falling(tab, -30, 30) and not is_tea_falling(tab, -180, -130)
}

test "a dribble stains the cloth behind the lip, and an overshoot beyond the cup" {
  tab = open_game()
  enlarge(tab)
  expect not is_stained(color(tab, -165.0, 8.0))
  hold_space(tab, 800ms)
  wait(3s)
  expect is_stained(color(tab, -165.0, 8.0)) and not is_stained(color(tab, 75.0, 12.0))
  hold_space(tab, 2400ms)
  wait(3s)
  expect is_stained(color(tab, 75.0, 12.0))
}
