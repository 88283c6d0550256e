import ./drop { Drop }
import ./helpers { first_round, spouts_after }
import ./lineup { Glaze, cups_for }
import ./round { Round }
import ./spout { Spout }

// `gap` is how far from the nearer edge of the cup's mouth a drop passed its rim.
data Flight { is_caught: Bool, gap: F64 }

// Follows a drop that leaves the lip now, by the rules that the game's own drops follow.
fn fly(round: Round, speed: Int) -> Flight {
  (pot, cup) = (round.pot, round.cup())
  velocity = pot.outline.aim.turned(pot.tilt) * F64(speed)
  var drop = Drop { number: 0, course: :thrown(0.0), at: pot.place(pot.outline.tip()), velocity }
  while drop.at.y < cup.rim_y() {
    :airborne(moved) = drop.fate(pot, [cup]) else panic("a drop passes the rim before it lands")
    drop = moved
  }

  Flight {
    is_caught: drop.course is :in_cup(_),
    gap: ((drop.at.x - cup.x).abs() - cup.style.mouth).abs(),
  }
}

fn expect_true_shading(round: Round, first_speed: Int) {
  reading = read(round)
  for speed in first_speed..top_speed by 7 {
    is_shaded = reading.lands_from <= speed < reading.lands_below
    if round.pot.spout.cling_percent(speed) == 100 {
      expect not is_shaded
    } else {
      flight = fly(round, speed)
      expect is_shaded == flight.is_caught or flight.gap < 3.0
    }
  }
}

test "from a full pot to a dry one, the shading is only wrong for tea within 3 mm of the rim" {
  set_time_limit(3m)
  for count, glaze in Glaze.all {
    for spout in spouts_after(count) {
      for cup in cups_for(glaze) {
        var round = Round(spout, [cup]), ticks = 0
        while round.stage == :pouring {
          if ticks % 100 == 0 { expect_true_shading(round, ticks % 7) }
          round.tick(true)
          ticks += 1
          expect round.pot.speed() < top_speed
        }
      }
    }
  }
}

test "a pour clings as it begins, crosses the shading, and clings again as it ends" {
  var round = first_round(), seen = List<(Flow, Bool)>()
  for tick in 0..600 {
    reading = read(round)
    expect reading.speed == round.pot.speed() and reading.mark == 170
    now = (reading.flow, reading.speed >= reading.lands_below)
    if seen.last() != some(now) { seen.push(now) }
    round.tick(tick < 336)
  }

  expect seen.map(step => step.0)
    == [:stopped, :clinging, :clear, :clear, :clear, :clinging, :stopped]
  expect seen.map(step => step.1) == [false, false, false, true, false, false, false]
}

test "no drop clings unless the gauge says so, and an empty pot doesn't" {
  var round = first_round(), clung = 0
  while round.tea.in_pot > 0 {
    poured = 1850 - round.tea.in_pot
    round.tick(true)
    if round.tea.in_pot > 0
        and round.tea.air.any(drop => drop.number >= poured and drop.course is :clinging(_)) {
      expect read(round).flow == :clinging
      clung += 1
    }
  }

  expect clung > 50 and read(round).flow == :stopped
}

expect read(Round(Spout().reshaped(:dribble), cups_for(:celadon))).mark == 134
