import ./cloth { Cloth, Spill, Stain }
import ./cup { Cup }
import ./helpers {
  Player, every_spout, first_round, pour, pour_until_next_cup, run, spout_after, spouts_after,
}
import ./lineup { Glaze, cups_for }
import ./score { cup_points, is_filled }
import ./spout { Spout }

fn hold_and_let_go(edit round: Round, ticks: Int) {
  run(edit round, true, ticks)
  run(edit round, false, 300)
}

test "nothing pours until the button is held" {
  var round = first_round()
  run(edit round, false, 600)
  expect round.tea.in_pot == 1850 and round.stage == :pouring
}

test "tea is still on its way, from the pot and in the air, when the button is let go" {
  var round = first_round()
  run(edit round, true, 190)
  (in_pot, in_air, in_cup) = (round.tea.in_pot, round.tea.air.size, round.cup().drops)
  run(edit round, false, 300)
  expect in_air > 30 and round.tea.in_pot < in_pot - 30 and round.cup().drops > in_cup + 60
}

test "the forecast is where the cup ends up" (ticks: u8) {
  var round = first_round()
  run(edit round, true, 60 + Int(ticks))
  forecast = round.forecast()
  run(edit round, false, 400)
  expect round.tea.cups[0].drops == forecast
}

test "a pot isn't still while its swing would bring more tea to the lip" {
  // Only a light pot swings fast enough for that.
  var round = first_round(), early_cases = 0
  for _ in 0..4 { Player { speed: 260 }.pour_cup(edit round) }
  for _ in 0..60 {
    round.tick(true)
    var let_go = copy round
    run(edit let_go, false, 400)
    if let_go.tea.in_pot < round.tea.in_pot {
      expect not round.is_still()
      if round.pot.head == 0.0 { early_cases += 1 }
    }
  }

  expect early_cases > 0
}

test "with every spout, a tilt that pours nothing leaves the pot upright and full, and it stays so" {
  set_time_limit(2m)
  for spout in every_spout() {
    for held in [0, 1, 10, 30, 40, 45, 50, 60] {
      var round = Round(spout, cups_for(:cobalt)), has_settled = false
      run(edit round, true, held)
      for _ in 0..120 {
        round.tick(false)
        expect round.is_upright_and_full() or not has_settled
        has_settled = round.is_upright_and_full()
      }

      expect has_settled == (round.tea.in_pot == 1850) and (has_settled or held > 10)
    }
  }
}

test "a slow stream all goes on the cloth, and a fast one overshoots" {
  var slow = first_round(), fast = first_round()
  hold_and_let_go(edit slow, 70)
  hold_and_let_go(edit fast, 290)
  expect slow.tea.in_cups() == 0 and slow.tea.cloth.largest_source() == some(:dribble)
  expect fast.tea.cloth.largest_source() == some(:overshoot)
}

test "creeping up in short pours spills several times as much as one pour" {
  var bold = first_round(), timid = first_round()
  hold_and_let_go(edit bold, 215)
  while timid.cup().drops < bold.cup().drops { hold_and_let_go(edit timid, 120) }
  expect timid.tea.cloth.drops() > 5 * bold.tea.cloth.drops()
}

test "the same press pours differently once the pot is emptier" {
  var early = first_round(), late = first_round()
  for _ in 0..4 { Player { speed: 260 }.pour_cup(edit late) }
  hold_and_let_go(edit early, 180)
  hold_and_let_go(edit late, 180)
  expect late.cup().drops > early.cup().drops + 25
}

test "a short cup waits to be topped up or served, and an empty one can't be served" {
  var round = first_round()
  round.serve()
  hold_and_let_go(edit round, 180)
  expect round.stage == :pouring and round.served().is_empty()
  round.serve()
  run(edit round, false, 200)
  round.serve()
  expect (round.stage, round.cup_index, round.served().size) == (:pouring, 1, 1)
}

test "a cup that's served in mid-pour gets what was on its way, and the button does nothing" {
  var round = first_round()
  run(edit round, true, 180)
  round.serve()
  while round.cup_index == 0 { round.tick(true) }
  var let_go = first_round()
  hold_and_let_go(edit let_go, 180)
  expect round.tea.cups == let_go.tea.cups
}

test "a button that's never let go empties the pot and ends the round" (cures: [Spill]) {
  var round = Round(spout_after(cures), cups_for(:cobalt))
  for _ in 0..120 * 120 {
    if round.stage != :over { round.tick(true) }
  }

  expect round.stage == :over and round.tea.in_pot == 0 and round.tea.air.is_empty()
  expect round.served().size == 5
}

test "every spout that a game can reach can fill its row of cups" {
  for count, glaze in Glaze.all {
    for spout in spouts_after(count) {
      expect [250, 200, 300, 170].any(speed => {
        cups = Player { speed, early: -5 }.play(spout, glaze).tea.cups
        cups.all(is_filled)
      })
    }
  }
}

// Where a player would expect to find each kind of stain, after pouring at this cup.
fn is_in_its_place(stain: Stain, cup: Cup) -> Bool {
  beyond = F64(stain.x) - cup.x
  match stain.source {
    :dribble => -220.0 < beyond < -cup.style.mouth
    :shortfall => -130.0 < beyond < -cup.style.base
    :overshoot => beyond > cup.style.base
    :overflow => cup.drops == cup.style.capacity and (beyond.abs() - cup.style.mouth).abs() < 6.0
  }
}

test "with every spout, each stain lies where its kind says, and a served cup's pour is over" {
  set_time_limit(2m)
  var kinds_seen = Set<Spill>()
  for count, glaze in Glaze.all {
    for spout in spouts_after(count) {
      for player in [Player { speed: 180 }, Player { speed: 500, early: 0 }] {
        var round = Round(spout, cups_for(glaze))
        while round.stage != :over {
          (before, index) = (copy round.tea, round.cup_index)
          player.pour_cup(edit round)
          expect round.tea.air.is_empty() and round.tea.cups[..index] == before.cups[..index]
          for stain in round.tea.cloth.stains {
            if before.cloth.stains.has(stain) { continue }
            expect is_in_its_place(stain, round.tea.cups[index])
            _ = kinds_seen.add(stain.source)
          }
        }

        // The page goes on ticking behind the review, which mustn't change its figures.
        reviewed = copy round.tea
        run(edit round, true, 240)
        expect round.tea == reviewed and round.stage == :over
      }
    }
  }

  expect kinds_seen.size == 4
}

// One cup, poured in a way that invites this kind of spill. The player keeps up a speed, and lets
// go at a level or, if the cup isn't filling, after six seconds.
fn spilled_by_habit(spout: Spout, source: Spill) -> Int {
  (speed, level) = match source {
    :dribble => (240, 150)
    :shortfall => (200, 150)
    :overshoot => (400, 240)
    :overflow => (260, 195)
  }

  var round = Round(spout, [Cup(if source == :overflow { :demitasse } else { :beaker }, 0.0, 100)])
  for _ in 0..720 {
    if round.cup().drops < level { round.tick(round.pot.speed() < speed) }
  }

  run(edit round, false, 300)
  round.tea.cloth.drops_from(source)
}

test "poured the same way again, a reshaped spout spills less from the source that was cured" {
  for source in Spill.all {
    var spouts_that_spilled = 0
    for spout in [0, 1, 2, 3].flat_map(spouts_after) {
      before = spilled_by_habit(spout, source)
      after = spilled_by_habit(spout.reshaped(source), source)

      // With only a few drops, the gain can be less than one.
      expect if before >= 5 { after < before } else { after <= before }
      if before >= 5 { spouts_that_spilled += 1 }
    }

    expect spouts_that_spilled >= 10
  }
}

// A whole round, with one press of the same length for each cup.
fn cloth_after_presses(spout: Spout, glaze: Glaze, ticks: Int) -> Cloth {
  var round = Round(spout, cups_for(glaze))
  while round.stage != :over { pour_until_next_cup(edit round, ticks) }
  round.tea.cloth
}

test "a whole round of the same presses spills less from the source that the potter cured" {
  set_time_limit(2m)
  var cured = Set<Spill>()
  for count, glaze in Glaze.all[..4] {
    for spout in spouts_after(count) {
      for ticks in [200, 320] {
        before = cloth_after_presses(spout, glaze, ticks)
        source = before.largest_source() else panic("every round spills")
        after = cloth_after_presses(spout.reshaped(source), glaze, ticks)
        expect after.drops_from(source) < before.drops_from(source)
        _ = cured.add(source)
      }
    }
  }

  expect cured.size == 4
}

// Holds the button for this many ticks at each cup in turn, and moves on.
fn after_presses(presses: [Int]) -> Round {
  var round = first_round()
  for ticks in presses { pour(edit round, ticks) }
  round
}

test "a pot is past saving once its cloth has as many drops as its cups could earn" {
  (level, one_under) = (after_presses([342, 324]), after_presses([348, 321]))
  expect level.served().map(cup_points) == [0, 84] and level.tea.cloth.drops() == 384
  expect one_under.served().map(cup_points) == [0, 88] and one_under.tea.cloth.drops() == 387
  expect level.can_put_down() and not one_under.can_put_down()

  var refused = copy one_under
  refused.put_down()
  expect refused == one_under
}

test "it can be put down from then on, at every stage, until the last cup has its verdict" {
  var round = after_presses([336, 336]), moves = 0
  while round.served().size < 5 {
    var lost = copy round
    lost.put_down()
    expect round.can_put_down() and lost.stage == :over and lost.points() == 0
    if round.stage is :moving(1) { moves += 1 }
    if round.cup().drops > 100 { round.serve() }
    round.tick(true)
  }

  expect moves == 2 and round.stage is :admiring(_) and not round.can_put_down()
}

test "a pot that's put down in mid-pour lands what's in the air, and then nothing more" (
  cures: [Spill],
  ticks: u8,
) {
  var round = Round(spout_after(cures), cups_for(:cobalt))
  while not round.can_put_down() { round.tick(true) }
  run(edit round, true, ticks)
  before = copy round.tea
  round.put_down()
  expect not before.air.is_empty() and round.tea.air.is_empty()
  expect round.tea.in_pot == before.in_pot and round.stage == :over and round.points() == 0

  reviewed = copy round.tea
  run(edit round, true, 240)
  expect round.tea == reviewed and round.stage == :over and round.is_still()
}

// A pot that's past saving could score again if a served cup got more tea. Dribbles come nearest.
test "however far any spout is tipped at any cup, no tea goes near the cup before" {
  set_time_limit(2m)
  for count, glaze in Glaze.all {
    for spout in spouts_after(count) {
      var arrival = Round(spout, cups_for(glaze))
      for served in cups_for(glaze)[..4] {
        Player { speed: 260, early: 150 }.pour_cup(edit arrival)
        var round = copy arrival
        expect round.stage == :pouring
        while round.stage is :pouring | :settling {
          round.tick(true)
          expect round.tea.air.all(drop => drop.at.x > served.x + served.style.mouth + 10.0)
        }
      }
    }
  }
}
