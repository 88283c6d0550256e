import ./cloth { Spill }
import ./helpers { spout_after }
import ./spout { Spout }
import ./vector { Vector }

// The radius of the circle through three points.
fn radius_through(a: Vector, b: Vector, c: Vector) -> F64 {
  twice_area = ((b.x - a.x) * (c.y - a.y) - (b.y - a.y) * (c.x - a.x)).abs()
  (a - b).length() * (b - c).length() * (c - a).length() / (2.0 * twice_area)
}

test "the speed at which tea stops clinging can be measured from the drawn lip" (cures: [Spill]) {
  spout = spout_after(cures)
  lip = Outline(spout).lip
  for index in 2..lip.size {
    radius = radius_through(lip[index - 2], lip[index - 1], lip[index])
    expect F64(spout.breakaway_speed()).is_near(80.0 + 10.0 * radius, 0.001)
  }
}

test "the floor, the lip and the underside join up" (cures: [Spill]) {
  outline = Outline(spout_after(cures))
  expect (outline.lip[0] - outline.tip()).length() < 0.001
  expect (outline.lip[outline.lip.size - 1] - outline.underside[0]).length() < 0.001
}

test "a bent spout points lower, and a pulled one ends further out" {
  first = Outline(Spout())
  expect Outline(spout_after([:overshoot])).aim.y > first.aim.y
  expect Outline(spout_after([:shortfall])).tip().x == first.tip().x + 14.0
}

test "the crest moves back from the tip as the pot tilts" {
  outline = Outline(Spout())
  expect outline.crest(0.0) == 16 and outline.crest(0.6) < 16
}
