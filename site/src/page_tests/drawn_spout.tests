// The spout that's drawn is the one that pours.
import test_tabs { BrowserTab, becomes_true, css, wait }
import ../picture/camera
import ../rules/game { Game }
import ../rules/vector { Vector, heading }
import ./helpers { hold_space, open_game, play_pots, play_round }
import ./pixels { color, enlarge, is_dark }

with test_tabs

test "the lip that's drawn is as round as the review says" {
  set_time_limit(2m)
  tab = open_game()
  enlarge(tab)

  // These are 7.5 and 11 from the middle of a lip whose radius is 9.
  expect not is_dark(color(tab, -95.7, -256.5)) and is_dark(color(tab, -92.4, -257.8))

  tab.resize(640, 600)
  play_round(tab, 1500ms)
  expect tab.is_visible("9.0 mm → 5.4 mm")
  tab.click("Try the Celadon pot")
  enlarge(tab)

  // These are 4 and 7.5 from the middle of the pared lip.
  expect not is_dark(color(tab, -107.3, -257.8)) and is_dark(color(tab, -104.0, -259.1))
}

// A spout's measurements in the scene's units and in degrees, as worked out from the cures.
data Measured { lip: F64, bore: F64, reach: F64 = 0.0, droop: F64 = 0.0 }

// Checks the edges of the lip and the channel, in the picture and in the magnifier. The pot has to
// be upright at the first cup.
fn expect_drawn(tab: BrowserTab, spout: Measured) {
  wait(1s)
  tab.resize(1400, 1000, pixel_ratio: 2.0)
  wait(500ms)
  box = tab.bounding_box(css("#scene"))
  shot = camera.close_up(Game().round, Vector(box.width, box.height))

  // The magnifier shows 2.5 pixels to a unit, and the tip is a little above its middle.
  tip = Vector(spout.reach - 106.0, 0.7 * spout.droop - 0.1 * spout.reach - 262.0)
  magnified_tip = Vector(shot.to_pixels(Vector(184.0, 0.0)).x + 5.0, 102.0)
  for (origin, zoom) in [(shot.to_pixels(tip), shot.zoom), (magnified_tip, 2.5)] {
    for (offset, is_clay) in probes(spout) {
      at = origin + offset.turned((spout.droop - 22.0).to_radians()) * zoom
      expect is_dark(tab.color_at(css("#scene"), at.x, at.y)) != is_clay
    }
  }

  tab.resize(640, 600)
}

// Places beside the tip of a spout that points right, and whether each has clay. The glaze adds
// half a unit to the lip.
fn probes(spout: Measured) -> List<(Vector, Bool)> {
  roof = -0.75 * spout.bore
  var found: List<(Vector, Bool)> = [
    (Vector(-12.0, roof + 0.8), false),
    (Vector(-12.0, roof - 0.8), true),
  ]
  found.push((Vector(-12.0, spout.lip), true))
  for degrees in [-45.0, 0.0, 45.0] {
    (middle, outward) = (Vector(0.0, spout.lip), heading(degrees.to_radians()))
    found.push((middle + outward * spout.lip, true))
    found.push((middle + outward * (spout.lip + 1.0), false))
  }

  found
}

test "a spout that's pared twice, pulled out and pinched is drawn so each time" {
  set_time_limit(4m)
  tab = open_game()
  expect_drawn(tab, Measured { lip: 9.0, bore: 20.0 })
  play_pots(tab, 1, 2s)
  expect_drawn(tab, Measured { lip: 5.4, bore: 22.0, reach: -7.0 })
  play_pots(tab, 1, 2s)
  expect_drawn(tab, Measured { lip: 3.2, bore: 24.0, reach: -14.0 })
  play_pots(tab, 1, 2s)
  expect_drawn(tab, Measured { lip: 3.2, bore: 22.0 })
  play_pots(tab, 1, 3s)
  expect_drawn(tab, Measured { lip: 3.6, bore: 19.0 })
}

test "a spout that's bent, pinched and pared is drawn so each time" {
  set_time_limit(4m)
  tab = open_game()
  play_pots(tab, 1, 2500ms)
  expect_drawn(tab, Measured { lip: 9.0, bore: 20.0, droop: 6.0 })
  play_pots(tab, 1, 3s)
  expect_drawn(tab, Measured { lip: 9.4, bore: 17.0, droop: 6.0 })
  play_pots(tab, 1, 2s)
  expect_drawn(tab, Measured { lip: 5.6, bore: 19.0, reach: -7.0, droop: 6.0 })
}

test "the spout on the bench goes from its old shape to its new one" {
  set_time_limit(2m)
  tab = open_game(frames_a_second: 10)
  for _ in 0..5 {
    wait(3s)
    hold_space(tab, 1500ms)
    tab.press("right")
    wait(1s)
  }

  expect becomes_true(3s, () => tab.count(css("#bench")) == 1)
  wait(300ms)

  // This was the middle of the old lip, and paring leaves nothing there.
  bench = tab.bounding_box(css("#bench"))
  zoom = min(bench.width / 120.0, bench.height / 80.0)
  (x, y) = (bench.width / 2.0 + 23.0 * zoom, bench.height / 2.0)
  expect tab.color_at(css("#bench"), x, y).a == 255
  wait(3s)
  expect tab.color_at(css("#bench"), x, y).a == 0
}
