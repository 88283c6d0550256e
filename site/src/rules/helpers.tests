import ./cloth { Spill }
import ./game { Game }
import ./lineup { Glaze, cups_for }
import ./practice { Practice }
import ./round { Round }
import ./session { Session }
import ./spout { Spout, max_reshapings }

// Its cups each take 240 drops to the line, and 320 to the brim.
pub fn first_round() -> Round { Round(Spout(), cups_for(:cobalt)) }

// Whatever a test can hold and move on.
pub trait Pourable {
  play_tick(edit self, is_held: Bool)
  move_on(edit self)
}

Round is Pourable {
  fn play_tick(edit self, is_held: Bool) { @tick(is_held) }
  fn move_on(edit self) { @serve() }
}

Game is Pourable {
  fn play_tick(edit self, is_held: Bool) { @tick(is_held) }
  fn move_on(edit self) { @serve() }
}

Practice is Pourable {
  fn play_tick(edit self, is_held: Bool) { @tick(is_held) }
  fn move_on(edit self) { @serve() }
}

Session is Pourable {
  fn play_tick(edit self, is_held: Bool) { @tick(is_held) }
  fn move_on(edit self) { @serve() }
}

pub fn ticks_in(time: Duration) -> Int { time.ms() * 120 / 1000 }

pub fn run<T: Pourable>(edit subject: T, is_held: Bool, ticks: Int) {
  for _ in 0..ticks { subject.play_tick(is_held) }
}

fn hold_and_move_on<T: Pourable>(edit subject: T, ticks: Int) {
  run(edit subject, true, ticks)
  subject.move_on()
}

// Holds the pot, moves on at once, and waits four seconds.
pub fn pour<T: Pourable>(edit subject: T, ticks: Int) {
  hold_and_move_on(edit subject, ticks)
  run(edit subject, false, ticks_in(4s))
}

// The same, but it waits only until the pot is at the next cup, or the round is over.
pub fn pour_until_next_cup(edit round: Round, ticks: Int) {
  hold_and_move_on(edit round, ticks)
  wait_for_next_cup(edit round)
}

fn wait_for_next_cup(edit round: Round) {
  while round.stage != :pouring and round.stage != :over { round.tick(false) }
}

// The spout after as many of these cures as a game has room for.
pub fn spout_after(cures: [Spill]) -> Spout {
  var spout = Spout()
  for cure in cures[..min(cures.size, max_reshapings)] { spout = spout.reshaped(cure) }
  spout
}

// Every spout that exactly this many cures can make, in whatever order they come.
pub fn spouts_after(count: Int) -> List<Spout> {
  if count == 0 { return [Spout()] }
  var spouts = List<Spout>()
  for earlier in spouts_after(count - 1) {
    for cure in Spill.all {
      if not spouts.has(earlier.reshaped(cure)) { spouts.push(earlier.reshaped(cure)) }
    }
  }

  spouts
}

// Every spout that a game can reach.
pub fn every_spout() -> List<Spout> {
  List.filled_by(max_reshapings + 1, count => count).flat_map(spouts_after)
}

// A pretend player, who keeps the stream at about one speed, and lets go `early` drops before the
// line, counting those that are in the air.
pub data Player { speed: Int, early: Int = 35 }

pub fn Player.pour_cup(self, edit round: Round) {
  while round.stage == :pouring {
    cup = round.cup()
    if cup.drops + round.tea.air.size >= cup.line - @early and cup.drops > 0 { round.serve() }
    round.tick(round.pot.speed() < @speed)
  }

  wait_for_next_cup(edit round)
}

pub fn Player.play(self, spout: Spout, glaze: Glaze = :cobalt) -> Round {
  var round = Round(spout, cups_for(glaze))
  while round.stage != :over { @pour_cup(edit round) }
  round
}
