import ./cup { Cup }

// A beaker whose line is at 240 drops.
fn cup_with(drops: Int) -> Cup {
  var cup = Cup(:beaker, 0.0, 80)
  for _ in 0..drops { _ = cup.take_drop() }
  cup
}

test "a cup loses two points for each drop that it's off the line" {
  points = [0, 186, 234, 235, 240, 245, 246, 270].map(drops => cup_points(cup_with(drops)))
  expect points == [0, 2, 98, 100, 100, 100, 98, 50]
}

expect pot_points([cup_with(240), cup_with(270)], 35) == 115
expect pot_points([cup_with(270)], 51) == 0
