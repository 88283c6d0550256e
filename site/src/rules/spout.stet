// A spout's measurements, how tea clings to its lip, and how the potter reshapes it.
import ./cloth { Spill }

// The clay stands this many reshapings, which is enough for one game.
pub const max_reshapings = 4

// Lengths are in the scene's units, in which a cup is about 100 wide.
pub type Spout {
  // The radius of the lip's curve, in tenths of a unit.
  pub readonly lip: Int,
  // The width of the opening.
  pub readonly bore: Int,
  // How many degrees the end has been bent down.
  pub readonly droop: Int,
  // How far the end has been pulled out. It's negative if it has been cut back.
  pub readonly reach: Int,
  pub readonly reshapings: Int,
}
  // These leave room for every reshaping to make a real change, whatever came before it.
  claim 0 <= @reshapings <= max_reshapings
  claim [90, 54, 32, 19, 11][@reshapings] <= @lip <= 90 + 4 * @reshapings
  claim 20 - 3 * @reshapings <= @bore <= 20 + 2 * @reshapings
  claim 0 <= @droop <= 6 * @reshapings
  claim -7 * @reshapings <= @reach <= 14 * @reshapings

pub fn Spout.new() -> Spout {
  Spout { lip: 90, bore: 20, droop: 0, reach: 0, reshapings: 0 }
}

// Tea that's at least this fast, in units a second, leaves the lip cleanly. A round lip is easier
// to follow than a sharp one, so it holds on to faster tea.
pub fn Spout.breakaway_speed(self) -> Int { 80 + @lip }

// Below the breakaway speed, the stream splits over this range of speeds, until all of it clings.
pub const splitting_range = 50

// How many drops in a hundred cling to the lip.
pub fn Spout.cling_percent(self, speed: Int) -> Int {
  claim 0 <= result <= 100
  claim (result == 0) == (speed >= @breakaway_speed())

  if speed >= @breakaway_speed() { return 0 }
  if speed <= @breakaway_speed() - splitting_range { return 100 }
  (@breakaway_speed() - speed) * 100 / splitting_range
}

pub proof fn slower_tea_and_rounder_lips_cling_more(
  sharp: Spout,
  round: Spout,
  slow: Int,
  fast: Int,
) {
  claim if slow <= fast { round.cling_percent(slow) >= round.cling_percent(fast) }
  claim if sharp.lip <= round.lip { round.cling_percent(slow) >= sharp.cling_percent(slow) }
  claim if sharp.lip < round.lip {
    round.cling_percent(sharp.breakaway_speed()) > sharp.cling_percent(sharp.breakaway_speed())
  }
}

pub proof fn every_spout_can_dribble_and_can_pour_cleanly(spout: Spout) {
  claim spout.cling_percent(40) == 100 and spout.cling_percent(190) == 0
}

// What it means for a change of shape to address a source of spills.
pub spec fn addresses(before: Spout, after: Spout, source: Spill) -> Bool {
  match source {
    :dribble => after.breakaway_speed() < before.breakaway_speed()
    :shortfall => after.reach > before.reach and after.droop <= before.droop
    :overshoot => after.droop > before.droop and after.reach <= before.reach
    :overflow => after.bore < before.bore
  }
}

// The table in README.md: a cure, its side effects, and what it leaves alone.
pub spec fn follows_table(before: Spout, after: Spout, source: Spill) -> Bool {
  (rounder, wider) = (after.lip - before.lip, after.bore - before.bore)
  (longer, lower) = (after.reach - before.reach, after.droop - before.droop)
  match source {
    :dribble => rounder < 0 and longer < 0 and wider > 0 and lower == 0
    :shortfall => longer > 0 and wider < 0 and rounder == 0 and lower == 0
    :overshoot => lower > 0 and rounder == 0 and wider == 0 and longer == 0
    :overflow => wider < 0 and rounder > 0 and longer == 0 and lower == 0
  }
}

// Clay that's moved has to go somewhere. Paring the lip leaves the spout shorter and wider, pulling
// it out narrows it, and pinching it fattens the lip. So a cure brings a new pour to learn.
pub fn Spout.reshaped(self, source: Spill) -> Spout {
  require @reshapings < max_reshapings
  claim addresses(self, result, source)
  claim follows_table(self, result, source)
  claim result.reshapings == @reshapings + 1

  reshapings = @reshapings + 1
  match source {
    :dribble => Spout { ..self, reshapings, lip: @lip * 3 / 5, bore: @bore + 2, reach: @reach - 7 }
    :shortfall => Spout { ..self, reshapings, reach: @reach + 14, bore: @bore - 2 }
    :overshoot => Spout { ..self, reshapings, droop: @droop + 6 }
    :overflow => Spout { ..self, reshapings, bore: @bore - 3, lip: @lip + 4 }
  }
}
