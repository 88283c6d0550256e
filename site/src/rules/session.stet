// The test, which is the scored game, and any practice that the player has left it for.
import ./game { Game }
import ./lineup { Glaze }
import ./practice { Practice }
import ./round { Round }

pub type Session { pub readonly game: Game, pub readonly practice: Practice? = none }
  // Nothing that's done in practice, or to go in or out of it, changes the test.
  claim every method {
    if old @practice is not none or @practice is not none { identical(@game, old @game) }
  }
  // The test's tea stays where it is until its pot is done with, whatever else is pressed.
  claim every method except [next_pot, play_again] {
    identical(@game.earlier, old @game.earlier) and @game.round.tea.keeps(old @game.round.tea)
  }

pub fn Session.new() -> Session { Session { game: Game() } }

pub fn Session.is_practicing(self) -> Bool { @practice is not none }

// The round that the player sees and pours.
pub fn Session.round(self) -> read Round {
  claim identical(result, if @practice is some(practice) { practice.round } else { @game.round })

  if @practice is some(practice) { practice.round } else { @game.round }
}

pub fn Session.glaze(self) -> Glaze { @practice?.glaze else @game.glaze() }

// In practice, every cup shows where the tea would end up.
pub fn Session.forecast(self) -> Int? {
  if @practice is some(practice) { practice.round.forecast() } else { @game.forecast() }
}

pub fn Session.tick(edit self, is_held: Bool) {
  claim if old @practice is not none {
    Practice.tick(is_held: is_held) called and Practice.tick.calls.size == 1
  }

  if edit @practice is some(practice) { practice.tick(is_held) } else { @game.tick(is_held) }
}

pub fn Session.serve(edit self) {
  if edit @practice is some(practice) { practice.serve() } else { @game.serve() }
}

pub fn Session.put_down(edit self) {
  claim if old @practice is none and old @game.round.can_put_down() {
    @game.round.stage == :over
  } else {
    identical(self, old self)
  }

  if not @is_practicing() { @game.put_down() }
}

pub fn Session.next_pot(edit self) {
  if not @is_practicing() { @game.next_pot() }
}

pub fn Session.play_again(edit self) {
  if not @is_practicing() and @game.is_over() { @game = Game() }
}

pub fn Session.next_cup(edit self) {
  if edit @practice is some(practice) { practice.next_cup() }
}

// The ways of putting another table in front of the player.
pub type Switch = practice(Glaze) | again | start_over | back_to_test

// Returns false, and does nothing, if that isn't on offer.
pub fn Session.switch(edit self, switch: Switch) -> Bool {
  claim identical(@game, old @game)
  claim if not result { identical(self, old self) }

  // In practice, all three ways back work at any moment.
  claim if switch is not :practice(_) { result == (old @practice is not none) }
  claim if switch is :back_to_test { @practice is none }
  claim (Practice.again called) == (result and switch is :again)
  claim (Practice.start_over called) == (result and switch is :start_over)

  // Practice begins afresh, with the spout that's on offer.
  claim if switch is :practice(glaze) and old @practice is none {
    identical(@practice, @game.spout_to_practice(glaze).map(spout => Practice(glaze, spout)))
  }

  if edit @practice is some(practice) {
    match switch {
      :practice(_) => return false
      :again => practice.again()
      :start_over => practice.start_over()
      :back_to_test => @practice = none
    }
  } else {
    :practice(glaze) = switch else return false
    spout = @game.spout_to_practice(glaze) else return false
    @practice = Practice(glaze, spout)
  }

  true
}
