import ./cloth { Spill }
import ./lineup { Glaze, cups_for }
import ./round { Round }
import ./spout { Spout, max_reshapings }

// The spout after as many of these cures as a game has room for.
pub fn spout_after(cures: [Spill]) -> Spout {
  var spout = Spout()
  for cure in cures[..min(cures.size, max_reshapings)] { spout = spout.reshaped(cure) }
  spout
}

// Every spout that exactly this many cures can make, in whatever order they come.
pub fn spouts_after(count: Int) -> List<Spout> {
  if count == 0 { return [Spout()] }
  var spouts = List<Spout>()
  for earlier in spouts_after(count - 1) {
    for cure in Spill.all {
      if not spouts.has(earlier.reshaped(cure)) { spouts.push(earlier.reshaped(cure)) }
    }
  }

  spouts
}

// Every spout that a game can reach.
pub fn every_spout() -> List<Spout> {
  List.filled_by(max_reshapings + 1, count => count).flat_map(spouts_after)
}

// A pretend player, who keeps the stream at about one speed, and lets go `early` drops before the
// line, counting those that are in the air.
pub data Player { speed: Int, early: Int = 35 }

pub fn Player.pour_cup(self, edit round: Round) {
  while round.stage == :pouring {
    cup = round.cup()
    if cup.drops + round.tea.air.size >= cup.line - @early and cup.drops > 0 { round.serve() }
    round.tick(round.pot.speed() < @speed)
  }

  while round.stage != :pouring and round.stage != :over { round.tick(false) }
}

pub fn Player.play(self, spout: Spout, glaze: Glaze = :cobalt) -> Round {
  var round = Round(spout, cups_for(glaze))
  while round.stage != :over { @pour_cup(edit round) }
  round
}
