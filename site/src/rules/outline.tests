import ./helpers { every_spout, spout_after }
import ./spout { Spout }
import ./vector { Vector }

// The radius of the circle through three points.
fn radius_through(a: Vector, b: Vector, c: Vector) -> F64 {
  twice_area = ((b.x - a.x) * (c.y - a.y) - (b.y - a.y) * (c.x - a.x)).abs()
  (a - b).length() * (b - c).length() * (c - a).length() / (2.0 * twice_area)
}

test "the speed at which tea stops clinging can be measured from the drawn lip" {
  for spout in every_spout() {
    lip = Outline(spout).lip
    expect lip.size == 9
    for index in 2..lip.size {
      radius = radius_through(lip[index - 2], lip[index - 1], lip[index])
      expect F64(spout.breakaway_speed()).is_near(80.0 + 10.0 * radius, 0.001)
    }
  }
}

test "every spout is drawn with the length, the bend and the bore that it has" {
  for spout in every_spout() {
    outline = Outline(spout)
    expect outline.tip().x.is_near(182.0 + F64(spout.reach), 0.001)
    expect outline.aim.y.atan2(outline.aim.x).to_degrees().is_near(F64(spout.droop - 22), 0.001)

    // The opening is seen from the side, where it's three quarters as high as it's wide.
    opening = (outline.roof[16] - outline.tip()).turned(-F64(spout.droop - 22).to_radians())
    expect opening.y.is_near(-0.75 * F64(spout.bore), 0.001)
  }
}

test "the floor, the lip and the underside join up" {
  for spout in every_spout() {
    outline = Outline(spout)
    expect (outline.lip[0] - outline.tip()).length() < 0.001
    expect (outline.lip[outline.lip.size - 1] - outline.underside[0]).length() < 0.001
  }
}

test "a bent spout points lower, and a pulled one ends further out" {
  first = Outline(Spout())
  expect Outline(spout_after([:overshoot])).aim.y > first.aim.y
  expect Outline(spout_after([:shortfall])).tip().x == first.tip().x + 14.0
}

test "the crest moves back from the tip as the pot tilts" {
  outline = Outline(Spout())
  expect outline.crest(0.0) == 16 and outline.crest(0.6) < 16
}
