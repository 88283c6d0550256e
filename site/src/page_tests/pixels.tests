// Helpers that read pixels back from the canvas. The places that tests give are in the scene's
// units, and were worked out by hand from the shapes of the cup, the bowl and the lip.
import test_tabs { BrowserTab, TestColor, css, wait }
import ../picture/camera
import ../rules/game { Game }
import ../rules/vector { Vector }

pub fn enlarge(tab: BrowserTab) {
  tab.resize(1400, 1000)
  wait(1s)
}

// This holds while the pot is at the first cup.
pub fn color(tab: BrowserTab, x: F64, y: F64) -> TestColor {
  box = tab.bounding_box(css("#scene"))
  at = camera.close_up(Game().round, Vector(box.width, box.height)).to_pixels(Vector(x, y))
  tab.color_at(css("#scene"), at.x, at.y)
}

pub fn is_dark(color: TestColor) -> Bool { max(color.r, max(color.g, color.b)) < 100 }

pub fn has_color(color: TestColor, hex: Str) -> Bool {
  "#{color.r.hex(2)}{color.g.hex(2)}{color.b.hex(2)}" == hex
}
