import ./game { Game }
import ./helpers { run }
import ./session { Session, Switch }

// What's in the first cup after Space is held for 1,850 milliseconds.
fn cup_after_a_press(frame: Int, start: Int) -> Int {
  var hand = Hand(), session = Session()
  for time in 0..5000 {
    if time % frame == 0 { hand.play_until(edit session, F64(time)) }
    if time == start { hand.act(edit session, :hold(:key(" ")), F64(time)) }
    if time == start + 1850 { hand.act(edit session, :let_go(:key(" ")), F64(time)) }
  }

  session.round().cup().drops
}

test "the same press gives the same pour, wherever it falls between two frames" {
  for frame in [16, 33, 100] {
    expect [0, 10, 25, 60].map(start => cup_after_a_press(frame, start)) == [141, 141, 141, 141]
  }
}

type Control = space | repeat | mouse | finger | move_on

// A control goes down or up this many milliseconds after the one before.
data Step { after: u8, control: Control, is_down: Bool }

fn act_of(step: Step) -> Act {
  grip: Grip = match step.control {
    :space => :key(" ")
    :mouse => :pointer(1)
    :finger => :finger(1)
    :repeat => return :repeat(:key(" "))
    :move_on => return :serve
  }

  if step.is_down { :hold(grip) } else { :let_go(grip) }
}

// Space is held for this long first, so that every step comes while there's tea to move.
const opening = 1200

// The game on a screen that draws at these times, the last of which is the end.
fn on_a_screen(steps: [Step], frames: [Int]) -> Game {
  var hand = Hand(), session = Session(), done = 0, time = opening
  hand.act(edit session, :hold(:key(" ")), 0.0)
  for frame in frames {
    while steps.get(done) is some(step) and time + step.after <= frame {
      time += step.after
      done += 1
      hand.act(edit session, act_of(step), F64(time))
    }

    hand.play_until(edit session, F64(frame))
  }

  session.game
}

// The game with no screen: 120 ticks a second, each of which follows the steps before its end. It
// leaves out those in `skipped`.
fn tick_by_tick(steps: [Step], end: Int, skipped: (Int, Int) = (0, 0)) -> Game {
  var game = Game(), done = 0, time = opening
  var is_space_down = true, is_mouse_down = false, is_finger_down = false
  for tick in 1..=end * 120 / 1000 {
    while steps.get(done) is some(step) and (time + step.after) * 120 < tick * 1000 {
      match step.control {
        :space => is_space_down = step.is_down
        :repeat => is_space_down = true
        :mouse => is_mouse_down = step.is_down
        :finger => is_finger_down = step.is_down
        :move_on => game.serve()
      }

      time += step.after
      done += 1
    }

    if skipped.0 * 120 < tick * 1000 <= skipped.1 * 120 { continue }
    game.tick(is_space_down or is_mouse_down or is_finger_down)
  }

  game
}

fn end_of(steps: [Step]) -> Int { opening + steps.sum(step => Int(step.after)) + 500 }

fn frames_until(end: Int, frame: Int) -> List<Int> {
  List.filled_by(end.ceil_div(frame), count => count * frame) + [end]
}

fn expect_same_pour(seen: Game, wanted: Game) {
  expect (seen.round.tea.in_pot, seen.round.pot.tilt)
    == (wanted.round.tea.in_pot, wanted.round.pot.tilt)
  expect seen.round == wanted.round
}

type FrameLength = Int where 4 <= it <= 250

test "whenever the frames come, each press counts from its own tick" (
  steps: [Step],
  frame: FrameLength,
) {
  end = end_of(steps)
  expect_same_pour(on_a_screen(steps, frames_until(end, frame)), tick_by_tick(steps, end))
}

type StallLength = Int where 250 <= it <= 3000

test "whatever is pressed in a stall, just its first quarter of a second is played" (
  steps: [Step],
  frame: FrameLength,
  delay: u8,
  length: StallLength,
) {
  stalls = (opening + Int(delay)) / frame * frame
  wakes = stalls + length
  end = max(end_of(steps), wakes + 500)
  frames = frames_until(stalls, frame) + frames_until(end - wakes, frame).map(time => wakes + time)
  expect_same_pour(
    on_a_screen(steps, frames),
    tick_by_tick(steps, end, skipped: (stalls + 250, wakes)),
  )
}

fn tilt_after(ticks: Int) -> F64 {
  var game = Game()
  run(edit game, true, ticks)
  game.round.pot.tilt
}

test "a long gap counts as a quarter of a second, and a late event plays no tick twice" {
  var hand = Hand(), session = Session()
  hand.act(edit session, :hold(:key(" ")), 0.0)
  hand.play_until(edit session, 60000.0)
  expect session.round().pot.tilt == tilt_after(30)

  hand.act(edit session, :hold(:pointer(1)), 59900.0)
  hand.play_until(edit session, 60100.0)
  expect session.round().pot.tilt == tilt_after(42)
}

test "every switch lets go of keys, the mouse and fingers, and a key has to be pressed afresh" {
  var hand = Hand(), session = Session()
  switch: Switch = each(:practice(:cobalt), :again, :start_over, :back_to_test)
  if switch is not :practice(_) { hand.act(edit session, :switch(:practice(:cobalt)), 0.0) }
  for grip in [Grip.key(" "), :pointer(1), :finger(1)] { hand.act(edit session, :hold(grip), 0.0) }
  hand.act(edit session, :switch(switch), 0.0)
  expect not hand.is_held()

  for grip in [Grip.pointer(2), :finger(2)] {
    hand.act(edit session, :hold(grip), 0.0)
    hand.act(edit session, :let_go(grip), 0.0)
  }

  hand.act(edit session, :repeat(:key(" ")), 0.0)
  expect not hand.is_held()
  hand.act(edit session, :hold(:key(" ")), 0.0)
  expect hand.is_held()
}

test "Practice is refused if the pot has tilted since the last frame, and the pour goes on" {
  var hand = Hand(), session = Session()
  hand.act(edit session, :hold(:key(" ")), 0.0)
  hand.act(edit session, :switch(:practice(:cobalt)), 10.0)
  expect not session.is_practicing() and hand.is_held()
}

test "a stall counts as a quarter of a second, though a held Space repeats all through it" {
  wakes = 1550 + each(1000, 2000)
  var hand = Hand(), session = Session()
  hand.act(edit session, :hold(:key(" ")), 0.0)
  for time in 0..wakes + 3000 {
    if time % 50 == 0 and not (1550 < time < wakes) { hand.play_until(edit session, F64(time)) }
    if time == wakes + 50 { hand.act(edit session, :let_go(:key(" ")), F64(time)) }
    if 500 <= time < wakes + 50 and (time - 500) % 33 == 0 {
      hand.act(edit session, :repeat(:key(" ")), F64(time))
    }
  }

  expect (session.round().cup().drops, session.round().tea.cloth.drops()) == (141, 17)
}
