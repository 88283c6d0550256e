// These read pixels back from the canvas. The places are in the scene's units, and were worked out
// by hand from the shapes of the cup, the bowl and the lip.
import test_tabs { BrowserTab, TestColor, becomes_true, css, wait }
import ../picture/camera
import ../rules/cloth { Spill }
import ../rules/game { Game }
import ../rules/vector { Vector, heading }
import ../words
import ./helpers {
  Screen, hold_space, ledger, open_game, phones, play_rough_round, play_round, pour, pour_pot_dry,
}

with test_tabs

fn enlarge(tab: BrowserTab) {
  tab.resize(1400, 1000)
  wait(1s)
}

// This holds while the pot is at the first cup.
fn color(tab: BrowserTab, x: F64, y: F64) -> TestColor {
  box = tab.bounding_box(css("#scene"))
  at = camera.close_up(Game().round, Vector(box.width, box.height)).to_pixels(Vector(x, y))
  tab.color_at(css("#scene"), at.x, at.y)
}

fn is_tea(color: TestColor) -> Bool { color.r > 130 and 60 < color.g < 150 and color.b < 70 }

fn is_red(color: TestColor) -> Bool { color.r > 150 and color.g < 60 }

fn is_china(color: TestColor) -> Bool { color.r > 190 and color.b > 200 }

fn is_pale_band(color: TestColor) -> Bool { color.r > 240 and 150 < color.b < 180 }

fn is_stained(color: TestColor) -> Bool { color.r - color.b > 70 }

fn is_dark(color: TestColor) -> Bool { max(color.r, max(color.g, color.b)) < 100 }

test "the line and the tea are drawn at the heights that the numbers give" {
  tab = open_game()
  enlarge(tab)

  // 240 drops stand 62.3 above the table in a teacup, and 1,850 stand 238 above it in the pot.
  expect is_red(color(tab, -51.0, -62.3)) and is_china(color(tab, -45.0, -66.0))
  expect is_tea(color(tab, -288.0, -234.0)) and is_dark(color(tab, -288.0, -241.0))

  hold_space(tab, 1700ms)
  wait(3s)

  // These leave the cup's surface 39 above the table, and the pot's 230 above it.
  expect 114 <= ledger(tab).cups <= 120 and 1710 <= ledger(tab).pot <= 1725
  expect is_tea(color(tab, 0.0, -37.0)) and is_china(color(tab, 0.0, -41.0))
  expect is_tea(color(tab, -288.0, -226.0)) and is_dark(color(tab, -288.0, -233.0))
}

test "the pale band reaches the level that the tea then rises to" {
  tab = open_game(frames_a_second: 10)
  enlarge(tab)
  hold_space(tab, 1700ms)
  expect is_pale_band(color(tab, -25.0, -37.0)) and is_china(color(tab, -25.0, -41.0))
  wait(3s)
  expect is_tea(color(tab, -25.0, -37.0)) and is_china(color(tab, -25.0, -41.0))
}

// The camera follows the pot, so each cup comes to the first one's place in the picture.
test "the fourth cup has a pale band in practice, and then none in the test" {
  set_time_limit(2m)
  tab = open_game()
  tab.click("Practice")
  for is_practice in [true, false] {
    for _ in 0..3 {
      pour(tab, 2100ms)
      tab.press("right")
    }

    enlarge(tab)
    hold_space(tab, 1750ms)
    expect is_pale_band(color(tab, -25.0, -37.0)) == is_practice
    wait(3s)
    expect is_tea(color(tab, -25.0, -37.0))
    tab.resize(640, 600)
    if is_practice { tab.click("Back to the test") }
  }
}

// Whether there's tea about 150 above the table, between two points. Drips are far apart, so this
// looks at several heights.
fn is_tea_falling(tab: BrowserTab, from: Int, to: Int) -> Bool {
  for y in -160..-130 by 6 {
    for x in from..to by 4 {
      if is_tea(color(tab, F64(x), F64(y))) { return true }
    }
  }

  false
}

test "a slow stream falls from behind the lip, and a faster one arcs toward the cup" {
  set_time_limit(2m)
  tab = open_game(frames_a_second: 10)
  enlarge(tab)
  tab.key_down("space")
  wait(1400ms)
  expect is_tea_falling(tab, -180, -130) and not is_tea_falling(tab, -30, 30)
  wait(800ms)
  expect is_tea_falling(tab, -30, 30) and not is_tea_falling(tab, -180, -130)
}

test "a dribble stains the cloth behind the lip, and an overshoot beyond the cup" {
  tab = open_game()
  enlarge(tab)
  expect not is_stained(color(tab, -165.0, 8.0))
  hold_space(tab, 800ms)
  wait(3s)
  expect is_stained(color(tab, -165.0, 8.0)) and not is_stained(color(tab, 75.0, 12.0))
  hold_space(tab, 2400ms)
  wait(3s)
  expect is_stained(color(tab, 75.0, 12.0))
}

test "the lip that's drawn is as round as the review says" {
  set_time_limit(2m)
  tab = open_game()
  enlarge(tab)

  // These are 7.5 and 11 from the middle of a lip whose radius is 9.
  expect not is_dark(color(tab, -95.7, -256.5)) and is_dark(color(tab, -92.4, -257.8))

  tab.resize(640, 600)
  play_round(tab, 1500ms)
  expect tab.is_visible("9.0 mm → 5.4 mm")
  tab.click("Try the Celadon pot")
  enlarge(tab)

  // These are 4 and 7.5 from the middle of the pared lip.
  expect not is_dark(color(tab, -107.3, -257.8)) and is_dark(color(tab, -104.0, -259.1))
}

// A spout's measurements in the scene's units and in degrees, as worked out from the cures.
data Measured { lip: F64, bore: F64, reach: F64 = 0.0, droop: F64 = 0.0 }

// Checks the edges of the lip and the channel, in the picture and in the magnifier. The pot has to
// be upright at the first cup.
fn expect_drawn(tab: BrowserTab, spout: Measured) {
  wait(1s)
  tab.resize(1400, 1000, pixel_ratio: 2.0)
  wait(500ms)
  box = tab.bounding_box(css("#scene"))
  shot = camera.close_up(Game().round, Vector(box.width, box.height))

  // The magnifier shows 2.5 pixels to a unit, and the tip is a little above its middle.
  tip = Vector(spout.reach - 106.0, 0.7 * spout.droop - 0.1 * spout.reach - 262.0)
  magnified_tip = Vector(shot.to_pixels(Vector(184.0, 0.0)).x + 5.0, 102.0)
  for (origin, zoom) in [(shot.to_pixels(tip), shot.zoom), (magnified_tip, 2.5)] {
    for (offset, is_clay) in probes(spout) {
      at = origin + offset.turned((spout.droop - 22.0).to_radians()) * zoom
      expect is_dark(tab.color_at(css("#scene"), at.x, at.y)) != is_clay
    }
  }

  tab.resize(640, 600)
}

// Places beside the tip of a spout that points right, and whether each has clay. The glaze adds
// half a unit to the lip.
fn probes(spout: Measured) -> List<(Vector, Bool)> {
  roof = -0.75 * spout.bore
  var found: List<(Vector, Bool)> = [
    (Vector(-12.0, roof + 0.8), false),
    (Vector(-12.0, roof - 0.8), true),
  ]
  found.push((Vector(-12.0, spout.lip), true))
  for degrees in [-45.0, 0.0, 45.0] {
    (middle, outward) = (Vector(0.0, spout.lip), heading(degrees.to_radians()))
    found.push((middle + outward * spout.lip, true))
    found.push((middle + outward * (spout.lip + 1.0), false))
  }

  found
}

fn play_and_reshape(tab: BrowserTab, press: Duration) {
  play_round(tab, press)
  tab.press("enter")
}

test "a spout that's pared twice, pulled out and pinched is drawn so each time" {
  set_time_limit(4m)
  tab = open_game()
  expect_drawn(tab, Measured { lip: 9.0, bore: 20.0 })
  play_and_reshape(tab, 2s)
  expect_drawn(tab, Measured { lip: 5.4, bore: 22.0, reach: -7.0 })
  play_and_reshape(tab, 2s)
  expect_drawn(tab, Measured { lip: 3.2, bore: 24.0, reach: -14.0 })
  play_and_reshape(tab, 2s)
  expect_drawn(tab, Measured { lip: 3.2, bore: 22.0 })
  play_and_reshape(tab, 3s)
  expect_drawn(tab, Measured { lip: 3.6, bore: 19.0 })
}

test "a spout that's bent, pinched and pared is drawn so each time" {
  set_time_limit(4m)
  tab = open_game()
  play_and_reshape(tab, 2500ms)
  expect_drawn(tab, Measured { lip: 9.0, bore: 20.0, droop: 6.0 })
  play_and_reshape(tab, 3s)
  expect_drawn(tab, Measured { lip: 9.4, bore: 17.0, droop: 6.0 })
  play_and_reshape(tab, 2s)
  expect_drawn(tab, Measured { lip: 5.6, bore: 19.0, reach: -7.0, droop: 6.0 })
}

test "the spout on the bench goes from its old shape to its new one" {
  set_time_limit(2m)
  tab = open_game(frames_a_second: 10)
  for _ in 0..5 {
    wait(3s)
    hold_space(tab, 1500ms)
    tab.press("right")
    wait(1s)
  }

  expect becomes_true(3s, () => tab.count(css("#bench")) == 1)
  wait(300ms)

  // This was the middle of the old lip, and paring leaves nothing there.
  bench = tab.bounding_box(css("#bench"))
  zoom = min(bench.width / 120.0, bench.height / 80.0)
  (x, y) = (bench.width / 2.0 + 23.0 * zoom, bench.height / 2.0)
  expect tab.color_at(css("#bench"), x, y).a == 255
  wait(3s)
  expect tab.color_at(css("#bench"), x, y).a == 0
}

test "the page fits a phone either way up, with the button in reach" {
  set_time_limit(2m)
  tab = open_game()
  for (width, height) in [(740, 340), (360, 640)] {
    tab.resize(width, height)
    button = tab.bounding_box("Hold to pour")
    expect button.y + button.height <= F64(height) and not tab.overflows_horizontally(css("html"))
  }

  play_round(tab, 1500ms)
  expect tab.is_visible("On the cloth") and not tab.overflows_horizontally(css("html"))
}

fn has_color(color: TestColor, hex: Str) -> Bool {
  "#{color.r.hex(2)}{color.g.hex(2)}{color.b.hex(2)}" == hex
}

// Looks down through the middle of each pot. The wall is darker than any pot or score, and a score
// of 0 is a pill that's 22 high, or at least 12 beside its digit.
fn expect_whole_pots(tab: BrowserTab, count: Int) {
  box = tab.bounding_box(css("#scene"))
  shot = camera.overview(Game().round, Vector(box.width, box.height))
  for pot in 0..count {
    middle = shot.to_pixels(Vector(280.0 * F64(pot), 0.0)).x
    top = tab.color_at(css("#scene"), middle, 0.0)
    expect max(top.r, max(top.g, top.b)) < 150
    beside = List.filled_by(130, y => tab.color_at(css("#scene"), middle - 8.0, F64(y)))
    expect beside.count(color => has_color(color, "#f6efdf")) >= 12
  }
}

test "on every phone, the rough round's pot shows whole on the rack, with its score" {
  set_time_limit(2m)
  tab = open_game(has_touch: true)
  play_rough_round(tab)
  for screen in phones {
    tab.resize(screen.width, screen.height)
    wait(500ms)
    expect_whole_pots(tab, 1)
  }
}

test "on every phone, five dry pots show whole on the rack, with their scores" {
  set_time_limit(3m)
  tab = open_game(has_touch: true)
  for _ in 0..5 {
    pour_pot_dry(tab)
    wait(1s)
    tab.press("enter")
  }

  for screen in phones {
    tab.resize(screen.width, screen.height)
    wait(500ms)
    expect_whole_pots(tab, 5)
  }
}

test "pots that were put down show whole on the rack too, with their scores" {
  set_time_limit(3m)
  tab = open_game(has_touch: true)
  for _ in 0..5 {
    pour(tab, 6s)
    tab.press("d")
    wait(1s)
    tab.press("enter")
  }

  expect tab.texts(css(".tally")) == ["0 + 0 + 0 + 0 + 0"]
  tab.resize(360, 640)
  wait(500ms)
  expect_whole_pots(tab, 5)
}

// The part of a row of pixels that has one kind's color.
data Run { source: Spill, from: Int, to: Int }

fn runs_at(tab: BrowserTab, y: F64, width: Int) -> List<Run> {
  var runs = List<Run>()
  for x in 0..width {
    color = tab.color_at(css("#scene"), F64(x), y)
    source =
      Spill.all.first_where(kind => has_color(color, words.name_of(kind).color)) else continue
    if runs.last() is some(last) and last.to == x and last.source == source {
      runs[runs.size - 1].to += 1
    } else {
      runs.push(Run { source, from: x, to: x + 1 })
    }
  }

  runs
}

// Counts each kind's tags, and checks that they're whole and apart. This reads each line just above
// its words, where a pill's round ends take 3 pixels from each side.
fn count_tags(tab: BrowserTab, screen: Screen) -> List<Int> {
  tab.resize(screen.width, screen.height)
  wait(500ms)
  box = tab.bounding_box(css("#scene"))
  shot = camera.overview(Game().round, Vector(box.width, box.height.round()))
  var tags = List<Run>()
  for line in 0..4 {
    y = shot.to_pixels(Vector(0.0, 44.0)).y + 4.0 + 25.0 * F64(line)
    if y + 19.0 > box.height { break }
    runs = runs_at(tab, y, screen.width)
    expect runs.all(run => 3 <= run.from and run.to <= screen.width - 3)
    for index in 1..runs.size { expect runs[index].from - runs[index - 1].to >= 8 }
    tags.append(runs)
  }

  Spill.all.map(source => tags.count(tag => tag.source == source))
}

test "the rough round's nine tags are whole and apart" {
  set_time_limit(2m)
  tab = open_game(has_touch: true)
  play_rough_round(tab)
  for screen in phones { expect count_tags(tab, screen) == [5, 0, 2, 2] }
}

test "a review that's come back to shows its own stains at once" {
  set_time_limit(2m)
  tab = open_game(has_touch: true)
  play_rough_round(tab)
  tab.click("Practice")
  pour(tab, 2100ms)
  tab.click("Back to the test")
  expect count_tags(tab, Screen(360, 640)) == [5, 0, 2, 2]
}

// On the laptop, the tags have words too.
test "a dry pot's four tags are whole and apart" {
  set_time_limit(3m)
  tab = open_game(has_touch: true)
  for _ in 0..5 {
    pour_pot_dry(tab)
    wait(1s)
    tab.press("enter")
  }

  for screen in phones + [Screen(1366, 650)] { expect count_tags(tab, screen) == [1, 1, 1, 1] }
}

// A tag is 22 pixels high, and the rough round's second overshoot is the only one in this picture.
test "on a phone, the tag 177 shows whole on the second line while the third cup is poured" {
  set_time_limit(2m)
  tab = open_game(screen: each(Screen(360, 640), Screen(667, 375)), has_touch: true)
  for _ in 0..2 { pour(tab, 2800ms) }
  hold_space(tab, 1850ms)
  wait(4s)

  box = tab.bounding_box(css("#scene"))
  shot = camera.close_up(Game().round, Vector(box.width, box.height))
  x = shot.to_pixels(Vector(-210.0, 0.0)).x
  column = List.filled_by(60, up => tab.color_at(css("#scene"), x, box.height - 1.0 - F64(up)))
  is_blue = column.map(color => has_color(color, words.name_of(:overshoot).color))
  bottom = is_blue.find(true) else panic("the tag isn't there")
  expect bottom > 0 and is_blue[bottom + 20]
}
