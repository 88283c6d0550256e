import ../rules/cloth { Cloth }

test "a tag adds up one kind of spill at one cup" {
  var cloth = Cloth()
  for x in [-180, -180, -180, -140, 120] { cloth.soak_up(x, :dribble) }
  for x in [120, 150] { cloth.soak_up(x, :overshoot) }
  expect tags(cloth) == [
    Tag { source: :dribble, x: -140.0, drops: 4 },
    Tag { source: :dribble, x: 140.0, drops: 1 },
    Tag { source: :overshoot, x: 70.0, drops: 2 },
  ]
}

test "a shortfall is tagged before its cup, and an overflow under it" {
  var cloth = Cloth()
  for x in [190, 230] { cloth.soak_up(x, :shortfall) }
  for x in [221, 339] { cloth.soak_up(x, :overflow) }
  expect tags(cloth) == [
    Tag { source: :shortfall, x: 210.0, drops: 2 },
    Tag { source: :overflow, x: 280.0, drops: 2 },
  ]
}
