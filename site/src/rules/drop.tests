import ./helpers { every_spout }
import ./pot { Pot }
import ./spout { Spout }

fn pouring(spout: Spout) -> Pot {
  var pot = Pot(spout, 0.0)
  while pot.speed() < 150 { pot.swing(true, 1000) }
  pot
}

test "a thrown drop leaves from the drawn tip, the way that it points, at the stream's speed" {
  for spout in every_spout() {
    pot = pouring(spout)
    drop = thrown_from(pot, 0, 106.0)
    expect (drop.at - pot.place(pot.outline.lip[0])).length() < 0.001
    expect drop.velocity.length().is_near(F64(pot.speed()), 0.001)
    angle = drop.velocity.y.atan2(drop.velocity.x) - pot.tilt
    expect angle.to_degrees().is_near(F64(spout.droop - 22), 0.001)
  }
}

test "a clinging drop goes round the drawn lip, and drips from further back" {
  for spout in every_spout() {
    pot = pouring(spout)
    (tip, heel) = (pot.place(pot.outline.lip[0]), pot.place(pot.outline.lip[8]))
    (middle, radius) = (tip.toward(heel, 0.5), F64(spout.lip) / 10.0)
    var drop = clinging_to(pot, 0), ticks_on_lip = 0
    while drop.course is :clinging(progress) {
      if progress < 1.0 {
        // The lip is drawn with eight straight sides, which cut its corners a little.
        expect (drop.at - middle).length().is_near(radius, 0.02 * radius)
        ticks_on_lip += 1
      }

      :airborne(next) = drop.fate(pot, []) else panic("it left the spout without dripping")
      drop = next
    }

    expect ticks_on_lip >= 10 and drop.course == :dripping and drop.at.x < tip.x - 30.0
  }
}
