fn stained_by(sources: [Spill]) -> Cloth {
  var cloth = Cloth()
  for index, source in sources { cloth.soak_up(index * 100, source) }
  cloth
}

test "drops of one kind that land together make one stain" {
  var cloth = Cloth()
  cloth.soak_up(100, :dribble)
  cloth.soak_up(112, :dribble)
  cloth.soak_up(100, :shortfall)
  cloth.soak_up(113, :dribble)
  expect cloth.stains == [
    Stain { x: 100, source: :dribble, drops: 2 },
    Stain { x: 100, source: :shortfall, drops: 1 },
    Stain { x: 113, source: :dribble, drops: 1 },
  ]
}

test "the largest source is the one with the most drops, and not the biggest stain" {
  var cloth = stained_by([:overshoot, :overshoot, :overshoot])
  cloth.soak_up(900, :dribble)
  cloth.soak_up(900, :dribble)
  expect cloth.largest_source() == some(:overshoot)
}

expect stained_by([]).largest_source() is none
expect stained_by([:overflow, :shortfall]).largest_source() == some(:shortfall)
expect stained_by([:overflow, :dribble, :overflow]).largest_source() == some(:overflow)

test "a tie goes to the first of dribbled, fell short, overshot and ran over, whichever fell first" {
  order = [Spill.dribble, :shortfall, :overshoot, :overflow]
  for index, winner in order {
    for loser in order[index + 1..] {
      expect stained_by([winner, loser]).largest_source() == some(winner)
      expect stained_by([loser, winner]).largest_source() == some(winner)
      expect stained_by([winner, loser, loser]).largest_source() == some(loser)
    }
  }
}
