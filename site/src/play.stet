// The game that's being played, and what the player is holding.
import storage
import ./rules/game { Game }
import ./rules/hand { Act, Hand }

pub var game = Game()
pub var hand = Hand()
pub var is_new_best = false

pub live best = storage.slot("best-score", 0)
pub live is_pouring = @game.round.stage != :over

// `time` is the event's time stamp.
pub fn act(what: Act, time: F64) { @hand.act(edit @game, what, time) }

pub fn advance_to(frame_time: F64) { @hand.play_until(edit @game, frame_time) }

pub fn let_go_of_all() { @hand.let_go_of_all() }

// If the last pot ran dry while the button was held, the button went before it was let go. So each
// pot starts with nothing held.
pub fn next_pot() {
  @game.next_pot()
  let_go_of_all()
}

pub fn start_over() {
  @game = Game()
  let_go_of_all()
  @is_new_best = false
}

task keep_best_score {
  run while @game.is_over()

  points = @game.points()
  @is_new_best = points > @best.value
  @best.change(it => it = max(it, points))
}

// A key or a button that's let go in another window is never reported.
task let_go_on_leaving {
  loop {
    await Window.wait_for(["blur", "visibilitychange"])
    let_go_of_all()
  }
}
