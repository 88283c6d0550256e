import ./cloth { Spill }
import ./helpers { every_spout, spout_after }
import ./spout { Spout }

// The pot at the first tick on which tea reaches the given speed.
fn tipped_until(speed: Int, drops: Int) -> Pot {
  var pot = Pot(Spout(), 0.0)
  while pot.speed() < speed { pot.swing(true, drops) }
  pot
}

expect surface_depth(1200).is_near(0.0, 0.01)
expect surface_depth(0).is_near(82.0, 0.01)

// A circle's segment that's half a radius deep has 19.55% of its area.
expect surface_depth(469).is_near(41.0, 0.05)

test "an upright pot keeps its tea, however its spout was reshaped" (cures: [Spill]) {
  var pot = Pot(spout_after(cures), 0.0)
  for _ in 0..60 { pot.swing(false, 1850) }
  expect pot.tilt == 0.0 and pot.head == 0.0
}

test "an emptier pot has to tip further, and is tipping faster when it pours" {
  (full, low) = (tipped_until(170, 1800), tipped_until(170, 500))
  expect low.tilt > full.tilt + 0.3
  expect low.spin > full.spin * 1.2
}

test "a pot that's let go pours on for a moment, and then swings back upright" {
  var pot = tipped_until(220, 1500)
  for _ in 0..24 { pot.swing(false, 1500) }
  expect pot.drops_a_second() > 40.0 and not pot.has_stopped()
  for _ in 0..240 { pot.swing(false, 1500) }
  expect pot.tilt == 0.0 and pot.has_stopped()
}

test "a pinched spout pours less at the same tilt" {
  var first = Pot(Spout(), 0.0), pinched = Pot(spout_after([:overflow]), 0.0)
  for _ in 0..150 {
    first.swing(true, 1500)
    pinched.swing(true, 1500)
  }

  expect first.drops_a_second() > 0.0
  expect pinched.drops_a_second().is_near(0.85 * first.drops_a_second(), 0.001)
}

test "with every spout, a stronger flow is faster, and goes from all clinging to none" {
  for spout in every_spout() {
    var pot = Pot(spout, 0.0), shares = List<Int>()
    for _ in 0..300 {
      before = copy pot
      pot.swing(true, 1500)
      expect pot.drops_a_second() >= before.drops_a_second()
      expect pot.speed() >= before.speed() and pot.cling_percent() <= before.cling_percent()
      if pot.drops_a_second() > 0.0 { shares.push(pot.cling_percent()) }
    }

    expect shares.first() == some(100) and shares.last() == some(0)
    expect shares.count(share => 0 < share < 100) >= 10
  }
}
