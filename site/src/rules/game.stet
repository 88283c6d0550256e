// A whole game: five pots, each with a spout that answers the stains of the one before.
import ./cloth { Spill }
import ./lineup { Glaze, cups_for }
import ./round { Round }
import ./spout { Spout, addresses, follows_table, max_reshapings }

pub const pot_count = max_reshapings + 1
const guided_cups = 3

pub type Game { pub readonly earlier: List<Round>, pub readonly round: Round }
  claim @round.pot.spout.reshapings <= @earlier.size < pot_count
  // Each pot's spout answers the stains that the pot before it left at the end of its round.
  claim every earlier in @earlier { earlier.stage == :over }
  claim every index in 1..@earlier.size {
    answers_stains(@earlier[index - 1], @earlier[index].pot.spout)
  }
  claim if @earlier.last() is some(previous) { answers_stains(previous, @round.pot.spout) }
  // Whatever the page calls, finished rounds are left alone, and this round's tea stays where it
  // is.
  claim every method {
    if @earlier.size == old @earlier.size {
      identical(@earlier, old @earlier) and @round.tea.keeps(old @round.tea)
    } else {
      identical(@earlier, old @earlier + [old @round])
    }
  }

pub fn Game.new() -> Game {
  Game { earlier: [], round: Round(Spout(), cups_for(:cobalt)) }
}

pub fn Game.glaze(self) -> Glaze { Glaze.all[@earlier.size] }

pub fn Game.next_glaze(self) -> Glaze { Glaze.all[@earlier.size + 1] }

pub fn Game.finished(self) -> List<Round> {
  if @round.stage == :over { @earlier + [@round] } else { @earlier }
}

pub fn Game.points(self) -> Int { @earlier.sum(round => round.points()) + @round.points() }

pub fn Game.is_between_pots(self) -> Bool {
  @round.stage == :over and @earlier.size < pot_count - 1
}

pub fn Game.is_over(self) -> Bool { @round.stage == :over and @earlier.size == pot_count - 1 }

// While the player learns how early to let go, the first cups show where the tea would end up.
pub fn Game.forecast(self) -> Int? {
  if @earlier.is_empty() and @round.cup_index < guided_cups { @round.forecast() } else { none }
}

pub fn Game.tick(edit self, is_held: Bool) {
  claim @round.tea.keeps(old @round.tea)
  claim @round.pot.spout == old @round.pot.spout

  @round.tick(is_held)
}

pub fn Game.serve(edit self) {
  claim @round.pot.spout == old @round.pot.spout

  @round.serve()
}

pub fn Game.put_down(edit self) {
  claim if old @round.can_put_down() { @round.stage == :over } else { identical(self, old self) }

  @round.put_down()
}

// What the potter makes of this round's spout. A clean cloth gives no reason to change it.
pub fn Game.next_spout(self) -> Spout {
  require @is_between_pots()
  claim answers_stains(@round, result)

  spout = @round.pot.spout
  source = @round.tea.cloth.largest_source() else return spout
  spout.reshaped(source)
}

// The spout that a pot can be practiced with now. It's none if that pot isn't on offer.
pub fn Game.spout_to_practice(self, glaze: Glaze) -> Spout? {
  // After the game it's any pot, and in a review the new one. Otherwise it's this one, while it's
  // upright and at rest with all its tea.
  claim (result is not none)
    == if @round.stage != :over {
      Int(glaze) == @earlier.size
        and @round.pot.tilt == 0.0
        and @round.pot.has_stopped()
        and @round.tea.in_pot == 1850
    } else {
      Int(glaze) == @earlier.size + 1 or @earlier.size == 4
    }

  // It's the spout that this pot has, had or is about to get in the test.
  claim if result is some(spout) {
    spout
      == if Int(glaze) < @earlier.size {
        @earlier[Int(glaze)].pot.spout
      } else if Int(glaze) == @earlier.size {
        @round.pot.spout
      } else {
        @next_spout()
      }
  }

  if @is_over() { return @finished()[Int(glaze)].pot.spout }
  if @is_between_pots() {
    return if glaze == @next_glaze() { @next_spout() } else { none }
  }

  if glaze == @glaze() and @round.is_upright_and_full() { @round.pot.spout } else { none }
}

// Does nothing in the middle of a round, or after the last.
pub fn Game.next_pot(edit self) {
  spec before = old @round
  claim if old @is_between_pots() {
    @earlier.size == old @earlier.size + 1 and answers_stains(before, @round.pot.spout)
  } else {
    identical(self, old self)
  }

  // The player gets the spout that the review showed, in a new round, which has a full pot and a
  // clean cloth.
  claim if old @is_between_pots() {
    identical(@round, Round(old @next_spout(), cups_for(old @next_glaze())))
  }

  if not @is_between_pots() { return }
  next = Round(@next_spout(), cups_for(@next_glaze()))
  @earlier.push(replace(edit @round, next))
}

// The brief's rule, with README.md's ties and side effects, said without the code that picks a
// source or a cure.
spec fn answers_stains(before: Round, after: Spout) -> Bool {
  cloth = before.tea.cloth
  if every source: Spill { cloth.soaked_by(source) == 0 } { return after == before.pot.spout }
  any source: Spill {
    addresses(before.pot.spout, after, source)
      and every other: Spill { cloth.soaked_by(other) <= cloth.soaked_by(source) }
      and cloth.is_worst(source)
      and follows_table(before.pot.spout, after, source)
  }
}
