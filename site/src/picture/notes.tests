import ../rules/cloth { Cloth }

test "a tag adds up one kind of spill at one cup" {
  var cloth = Cloth()
  for x in [-180, -180, -180, -140, 120] { cloth.soak_up(x, :dribble) }
  for x in [120, 150] { cloth.soak_up(x, :overshoot) }
  expect tags(cloth) == [
    Tag { source: :dribble, x: -140.0, drops: 4 },
    Tag { source: :dribble, x: 140.0, drops: 1 },
    Tag { source: :overshoot, x: 70.0, drops: 2 },
  ]
}
