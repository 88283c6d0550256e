// What the player is holding, and how the page's time becomes the game's ticks.
import ./game { Game }
import ./pot { ticks_a_second }

// A hidden tab gets no frames, so a longer gap than this counts as this much.
const longest_gap_seconds = 0.25

// The pot tilts for as long as any of these is down, so a second finger doesn't interrupt a pour.
pub type Grip = key(Text) | pointer(Int)

pub type Act = hold(Grip) | let_go(Grip) | serve

// Times are in milliseconds, on the clock that frames and events share.
pub type Hand { grips: Set<Grip>, time: F64 = 0.0, ticks_due: F64 = 0.0 }

pub fn Hand.new() -> Hand { Hand { grips: Set<Grip>() } }

pub fn Hand.is_held(self) -> Bool { not @grips.is_empty() }

pub fn Hand.is_holding(self, grip: Grip) -> Bool { @grips.has(grip) }

pub fn Hand.let_go_of_all(edit self) { @grips = Set<Grip>() }

pub fn Hand.act(edit self, edit game: Game, act: Act, _time: F64) {
  match act {
    :hold(grip) => _ = @grips.add(grip)
    :let_go(grip) => _ = @grips.swap_remove(grip)
    :serve => game.serve()
  }
}

pub fn Hand.play_until(edit self, edit game: Game, time: F64) {
  @ticks_due += min((time - @time) / 1000.0, longest_gap_seconds) * F64(ticks_a_second)
  @time = time
  while @ticks_due >= 1.0 {
    @ticks_due -= 1.0
    game.tick(@is_held())
  }
}
