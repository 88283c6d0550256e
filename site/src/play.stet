// The game that's being played, and what the player is holding.
import storage
import ./rules/game { Game }
import ./rules/pot { ticks_a_second }

// The pot tilts for as long as any of these is down, so a second finger doesn't interrupt a pour.
pub type Grip = key(Text) | pointer(Int)

pub var game = Game()
var grips = Set<Grip>()
var ticks_due = 0.0
pub var is_new_best = false

pub live best = storage.slot("best-score", 0)
pub live is_pouring = @game.round.stage != :over
pub live is_held = not @grips.is_empty()

pub fn is_holding(grip: Grip) -> Bool { @grips.has(grip) }

pub fn hold(grip: Grip) { _ = @grips.add(grip) }

pub fn let_go(grip: Grip) { _ = @grips.swap_remove(grip) }

pub fn let_go_of_all() { @grips = Set<Grip>() }

pub fn serve() { @game.serve() }

// If the last pot ran dry while the button was held, the button went before it was let go. So each
// pot starts with nothing held.
pub fn next_pot() {
  @game.next_pot()
  let_go_of_all()
}

pub fn start_over() {
  @game = Game()
  let_go_of_all()
  @is_new_best = false
}

task keep_best_score {
  run while @game.is_over()

  points = @game.points()
  @is_new_best = points > @best.value
  @best.change(it => it = max(it, points))
}

// A key or a button that's let go in another window is never reported.
task let_go_on_leaving {
  loop {
    await Window.wait_for(["blur", "visibilitychange"])
    let_go_of_all()
  }
}

pub fn advance(seconds: F64) {
  @ticks_due += seconds * F64(ticks_a_second)
  while @ticks_due >= 1.0 {
    @ticks_due -= 1.0
    @game.tick(@is_held)
  }
}
