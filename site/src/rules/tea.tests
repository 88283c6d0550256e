import ./cloth { Spill }
import ./cup { Cup }
import ./drop { Drop, clinging_to }
import ./pot { Pot }
import ./spout { Spout }
import ./vector { Vector }

// The mouth of the first mug runs from 54 to 146, at a height of 93.
fn table() -> Tea { Tea(500, [Cup(:mug, 100.0, 80), Cup(:mug, 400.0, 80)]) }

// A drop takes half a second to fall from here to a mug's rim, so it goes half its speed across.
fn level_throw(speed: F64) -> Drop {
  Drop { number: 0, course: :thrown(100.0), at: Vector(0.0, -293.0), velocity: Vector(speed, 0.0) }
}

fn settled(drops: [Drop]) -> Tea {
  var tea = table()
  pot = Pot(Spout(), 0.0)
  for drop in drops { tea.pour(drop) }
  for _ in 0..240 { tea.fall(pot) }
  expect tea.air.is_empty()
  tea
}

fn source_at(speed: F64) -> Spill? { settled([level_throw(speed)]).cloth.largest_source() }

test "a drop falls short, lands in the cup or overshoots, by its speed" {
  expect [40.0, 104.0].map(source_at) == [some(:shortfall), some(:shortfall)]
  expect settled([level_throw(112.0), level_throw(288.0)]).cups[0].drops == 2
  expect [298.0, 450.0].map(source_at) == [some(:overshoot), some(:overshoot)]
}

test "a drop that hits the side of a cup runs down outside it" {
  tea = settled([level_throw(96.0)])
  expect tea.in_cups() == 0 and 48 <= tea.cloth.stains[0].x <= 54
}

test "a drop that's thrown as far as the next cup counts there" {
  expect settled([level_throw(800.0)]).cups.map(cup => cup.drops) == [0, 1]
}

test "a clinging drop lands behind the lip, as a dribble" {
  [stain] = settled([clinging_to(Pot(Spout(), 0.0), 0)]).cloth.stains else panic("no stain")
  expect stain.source == :dribble and -90 < stain.x < -30
}

test "what a full cup can't take runs over" {
  tea = settled(List.filled(400, level_throw(200.0)))
  expect (tea.in_pot, tea.cups[0].drops, tea.cloth.drops_from(:overflow)) == (100, 370, 30)
}

test "an empty pot pours nothing" {
  tea = settled(List.filled(520, level_throw(40.0)))
  expect (tea.in_pot, tea.cloth.drops()) == (0, 500)
}

// Where a level throw comes down, by the schoolbook. A fall of 200 takes half a second. The rules
// move in ticks, so this has no answer within two ticks of a mug's edge.
test "a thrown drop is caught, falls short or overshoots just where its arc says" {
  for speed in 0..1000 {
    across = F64(speed) / 2.0
    if [54.0, 146.0, 354.0, 446.0].any(edge => (across - edge).abs() <= F64(speed) / 60.0) {
      continue
    }

    tea = settled([level_throw(F64(speed))])
    found = tea.cups.map(cup => cup.drops) + Spill.all.map(source => tea.cloth.drops_from(source))
    expect found == match speed / 2 {
      0..=53 => [0, 0, 0, 1, 0, 0]
      54..=145 => [1, 0, 0, 0, 0, 0]
      354..=445 => [0, 1, 0, 0, 0, 0]
      else => [0, 0, 0, 0, 1, 0]
    }
  }
}

test "a drop that overfills the next cup ran over, and isn't an overshoot" {
  tea = settled(List.filled(380, level_throw(800.0)))
  expect Spill.all.map(source => tea.cloth.drops_from(source)) == [0, 0, 0, 10]
  expect tea.cloth.stains.map(stain => stain.x) == [349]
}

test "a drip that falls into a cup isn't a spill, and one that misses is a dribble on either side" {
  tea = settled([20.0, 100.0, 200.0].map(x => Drop {
    ..level_throw(0.0),
    course: :dripping,
    at: Vector(x, -293.0),
  }))

  expect tea.cups[0].drops == 1
  expect tea.cloth.stains.map(stain => (stain.x, stain.source)).sorted_by(it => it.0)
    == [(20, :dribble), (200, :dribble)]
}

test "a drop in a cup's mouth is in the air, between the walls, until it reaches the bottom" {
  var tea = table(), lowest = -293.0
  tea.pour(level_throw(280.0))
  while tea.air.first() is some(drop) {
    if drop.at.y > -80.0 { expect (drop.at.x - 100.0).abs() <= 46.0 }
    lowest = drop.at.y
    tea.fall(Pot(Spout(), 0.0))
  }

  // An empty mug's bottom is 9 above the table, and the drop falls 8 in its last tick.
  expect tea.cups[0].drops == 1 and -18.0 < lowest < -9.0
}
