// The game that's being played, any practice, and what the player is holding. Only this file can
// change them, so it has every way in which a press reaches the game.
import storage
import ./rules/hand { Act, Hand }
import ./rules/lineup { Glaze }
import ./rules/session { Session }

pub var session = Session()
pub var hand = Hand()
pub var is_new_best = false

// Whether the review that's open has been up for its second.
pub var can_leave_review = false

pub live best = storage.slot("best-score", 0)
pub live game = @session.game
pub live is_in_review = not @session.is_practicing() and @game.round.stage == :over
pub live is_waiting = @session.practice is some(practice) and practice.is_waiting()

pub fn advance_to(frame_time: F64) { @hand.play_until(edit @session, frame_time) }

// Presses that count from their own time

// These two take the whole event, so a handler has no time to get wrong.
pub fn act_by_key(what: Act, event: KeyEvent) {
  claim Hand.act called
  claim before Hand.act(_, _, _, time) { identical(time, event.time_stamp) }

  @hand.act(edit @session, what, event.time_stamp)
}

pub fn act_by_pointer(what: Act, event: PointerEvent) {
  claim Hand.act called
  claim before Hand.act(_, _, _, time) { identical(time, event.time_stamp) }

  @hand.act(edit @session, what, event.time_stamp)
}

pub fn begin_practice(glaze: Glaze, event: PointerEvent) {
  if @is_in_review and not @can_leave_review { return }
  act_by_pointer(:switch(:practice(glaze)), event)

  // A review that's come back to waits its second again.
  @can_leave_review = false
}

// Presses that need no time

// No tea moves in a review, so the two ways out of one have no ticks to play first.
pub fn next_pot() {
  if not @can_leave_review { return }
  @session.next_pot()
  begin_pot()
}

pub fn play_again() {
  if not @can_leave_review { return }
  @session.play_again()
  @is_new_best = false
  begin_pot()
}

fn begin_pot() {
  @hand.let_go_until_pressed()
  @can_leave_review = false
}

// Opening the help or leaving the window isn't a move in a pour. It lets go as of the latest frame
// or press.
pub fn let_go_until_repeat() { @hand.let_go_until_repeat() }

// What happens by itself

// A round can end while the player is still tapping, and a review that's left is gone for good.
task pause_on_review {
  run while @is_in_review

  await sleep(1s)
  @can_leave_review = true
}

task keep_best_score {
  run while @game.is_over()

  points = @game.points()
  @is_new_best = points > @best.value
  @best.change(it => it = max(it, points))
}

// A key or a button that's let go in another window is never reported.
task let_go_on_leaving {
  loop {
    await Window.wait_for(["blur", "visibilitychange"])
    let_go_until_repeat()
  }
}
