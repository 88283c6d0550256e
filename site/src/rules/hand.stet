// What the player is holding, and how the page's time becomes the game's ticks.
import ./pot { ticks_a_second }
import ./session { Session, Switch }

// A page that's hidden or stalled gets no frames. Only this much is played of a gap between two.
const longest_gap_ticks = ticks_a_second / 4

// The pot tilts for as long as any of these is down, so a second finger doesn't interrupt a pour.
pub type Grip = key(Text) | pointer(Int) | finger(Int)

// A key that stays down goes on sending `repeat`.
pub type Act =
  | hold(Grip)
  | repeat(Grip)
  | let_go(Grip)
  | serve
  | put_down
  | next_cup
  | switch(Switch)

// Times are in milliseconds, on the clock that frames and events share.
pub type Hand {
  grips: Set<Grip>,
  // The time of the latest frame, and of the latest frame or act.
  frame_tick: Int = 0,
  latest_tick: Int = 0,
  needs_fresh_key: Bool = true,
}
  claim @frame_tick <= @latest_tick
  claim every pub method except [play_until] { @frame_tick == old @frame_tick }

// How many ticks have been played since the latest frame. A quarter of a second has 30.
spec fn Hand.unseen_ticks(self) -> Int { min(@latest_tick - @frame_tick, 30) }

pub fn Hand.new() -> Hand { Hand { grips: Set<Grip>() } }

pub fn Hand.is_held(self) -> Bool { not @grips.is_empty() }

pub fn Hand.is_holding(self, grip: Grip) -> Bool { @grips.has(grip) }

// For an interruption, such as the help or another window, in which a release could go unheard. The
// same pot is still in front of the player, so a key that proves by a repeat that it's still down
// takes hold again.
pub fn Hand.let_go_until_repeat(edit self) { @grips = Set<Grip>() }

// For a new pot, or a switch of practice. Whatever is still down was meant for the table before, so
// its repeats don't take hold again.
pub fn Hand.let_go_until_pressed(edit self) {
  claim not @is_held() and @needs_fresh_key

  @let_go_until_repeat()
  @needs_fresh_key = true
}

// The ticks before an act are played first, so a pour doesn't depend on when the frames come.
pub fn Hand.act(edit self, edit session: Session, act: Act, time: F64) {
  // Again, Start over and going in or out of practice let go of everything, and a key's repeats
  // don't take hold again.
  claim if Session.switch returned true { not @is_held() and @needs_fresh_key }
  claim if old @needs_fresh_key and act is not :hold(_) {
    @needs_fresh_key and (old @is_held() or not @is_held())
  }

  // No other press puts a pot down.
  claim (Session.put_down called) == (act is :put_down)

  // However many acts there are between two frames, they share one quarter of a second.
  claim Session.tick.calls.size == @unseen_ticks() - old @unseen_ticks()

  @catch_up(edit session, tick_at(time))
  match act {
    :hold(grip) => {
      _ = @grips.add(grip)
      if grip is :key(_) { @needs_fresh_key = false }
    }
    :repeat(grip) => if not @needs_fresh_key { _ = @grips.add(grip) }
    :let_go(grip) => _ = @grips.swap_remove(grip)
    :serve => session.serve()
    :put_down => session.put_down()
    :next_cup => session.next_cup()
    :switch(switch) => if session.switch(switch) { @let_go_until_pressed() }
  }
}

// Plays up to a frame. Nothing else ends a stall.
pub fn Hand.play_until(edit self, edit session: Session, frame_time: F64) {
  claim old @unseen_ticks() + Session.tick.calls.size <= 30

  tick = tick_at(frame_time)
  @catch_up(edit session, tick)
  @frame_tick = max(@frame_tick, tick)
}

// An event can be older than the latest frame, and then there's nothing left to play.
fn Hand.catch_up(edit self, edit session: Session, tick: Int) {
  for _ in @latest_tick..min(tick, @frame_tick + longest_gap_ticks) { session.tick(@is_held()) }
  @latest_tick = max(@latest_tick, tick)
}

fn tick_at(time: F64) -> Int {
  (time * F64(ticks_a_second) / 1000.0).floor().to_int_clamped()
}
