test "a cup takes drops up to its brim and no further" (style: Style) {
  var cup = Cup(style, 0.0, 80)
  expect cup.surface_y().is_near(-9.0, 0.01)
  for _ in 0..style.capacity { expect cup.take_drop() }
  expect not cup.take_drop()
  expect cup.surface_y().is_near(cup.rim_y(), 0.01)
}

// This adds up thin slices of the shape that's drawn, from the bottom up to a height.
fn drawn_area(cup: Cup, up_to: F64) -> F64 {
  slice = (-foot_height - up_to) / 500.0
  var area = 0.0
  for index in 0..500 {
    area += slice * cup.half_width_at(up_to + slice * (F64(index) + 0.5))
  }

  area
}

test "the level shows the share of the cup that's filled" (style: Style, percent: Percent) {
  cup = Cup(style, 0.0, percent)
  share = drawn_area(cup, cup.level_y(cup.line)) / drawn_area(cup, cup.rim_y())
  expect share.is_near(F64(cup.line) / F64(style.capacity), 0.001)
}
