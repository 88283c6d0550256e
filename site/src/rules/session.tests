import ./game { Game }
import ./helpers { pour, run, ticks_in }
import ./lineup { Glaze }

// A game in which this many pots have been tested, with the last one's review still open.
fn after_pots(count: Int) -> Session {
  var game = Game()
  for _ in 0..count {
    game.next_pot()
    for _ in 0..5 { pour(edit game, ticks_in(2100ms)) }
  }

  Session { game }
}

fn on_offer(session: Session) -> List<Glaze> {
  Glaze.all.filter(glaze => {
    var trial = copy session
    trial.switch(:practice(glaze))
  })
}

test "a pot is on offer in the review before it, and then while it rests with all its tea" {
  for count, glaze in Glaze.all {
    var session = after_pots(count)
    expect on_offer(session) == [glaze]
    session.next_pot()
    run(edit session, false, 100)
    expect on_offer(session) == [glaze]

    // One tick's tilt spills nothing, and the pot is soon upright again.
    run(edit session, true, 1)
    expect on_offer(session) == []
    run(edit session, false, 100)
    expect on_offer(session) == [glaze] and session.round().tea.in_pot == 1850
  }
}

type Tap = Int where 0 <= it <= 70

test "however a pot is tapped, it's on offer once it has settled, unless tea has left it" (
  taps: [(Tap, Tap)],
) {
  var session = Session()
  for (held, pause) in taps {
    for tick in 0..held + pause {
      session.tick(tick < held)
      round = session.round()
      if round.stage == :over {
        expect on_offer(session) == [:celadon]
      } else if round.pot.tilt > 0.0 or round.tea.in_pot < 1850 {
        expect on_offer(session) == []
      }
    }
  }

  run(edit session, false, 360)
  expect (on_offer(session) == [:cobalt]) == (session.round().tea.in_pot == 1850)
}

test "practice starts just as that pot's test does, before the test and after the game" {
  var ended = after_pots(5)
  expect on_offer(ended) == Glaze.all
  for count, glaze in Glaze.all {
    var early = after_pots(count), tested = copy early
    tested.next_pot()
    expect early.switch(:practice(glaze)) and ended.switch(:practice(glaze))
    expect early.round() == tested.round() and ended.round() == tested.round()
    expect early.glaze() == glaze and ended.glaze() == glaze
    expect ended.switch(:back_to_test)
  }
}

test "in practice every cup has a forecast, and the best nets go when it's left" {
  var session = after_pots(1)
  expect session.switch(:practice(:celadon))
  for cup in 0..5 {
    run(edit session, true, 220)
    forecast = session.forecast()
    session.serve()
    run(edit session, false, 480)
    expect forecast == some(session.round().tea.cups[cup].drops)
    session.next_cup()
  }

  expect session.switch(:back_to_test) and session.forecast() is none
  expect session.switch(:practice(:celadon))
  expect session.practice is some(practice) and practice.best() is none
}

test "a pot that's past saving can be put down in the test, and not in practice" {
  var session = Session()
  is_practice = each(false, true)
  if is_practice { expect session.switch(:practice(:cobalt)) }
  run(edit session, true, 1080)
  expect session.round().can_put_down()
  before = copy session
  session.put_down()
  expect if is_practice { session == before } else { session.game.is_between_pots() }
}

type Move =
  | hold(ticks: u8)
  | wait(ticks: u8)
  | serve
  | put_down
  | next_cup
  | next_pot
  | play_again
  | by(Switch)

test "whatever is pressed in practice, the test is as it was left" (moves: [Move]) {
  set_time_limit(2m)
  left = after_pots(each(0, 1, 5))
  var session = copy left
  expect session.switch(:practice(on_offer(left)[0]))
  for move in moves {
    match move {
      :hold(ticks) => run(edit session, true, ticks)
      :wait(ticks) => run(edit session, false, ticks)
      :serve => session.serve()
      :put_down => session.put_down()
      :next_cup => session.next_cup()
      :next_pot => session.next_pot()
      :play_again => session.play_again()
      :by(:back_to_test) => {}
      :by(switch) => _ = session.switch(switch)
    }
  }

  expect session.switch(:back_to_test) and session == left
}
