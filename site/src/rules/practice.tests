import ./cloth { Spill }
import ./helpers { pour, pour_until_next_cup, run, spout_after, spouts_after, ticks_in }
import ./lineup { Glaze, cups_for }
import ./round { Round }
import ./score { excess }
import ./spout { Spout }

fn cobalt() -> Practice { Practice(:cobalt, Spout()) }

fn spills(practice: Practice) -> List<Int> { Spill.all.map(source => practice.spilled(source)) }

// The drops that are in the pot, in cups and on the cloth.
fn places(practice: Practice) -> (Int, Int, Int) {
  tea = practice.round.tea
  (tea.in_pot, tea.in_cups(), tea.cloth.drops())
}

test "a try's net is its points less its spills, and the best one lasts" {
  var practice = cobalt()
  pour(edit practice, ticks_in(2800ms))
  expect excess(practice.round.cup()) == -82 and spills(practice) == [17, 0, 191, 0]
  expect practice.net() == some(-208) and practice.best() == some(-208)

  practice.again()
  expect places(practice) == (1850, 0, 0) and practice.net() is none
  run(edit practice, true, ticks_in(1850ms))
  run(edit practice, false, ticks_in(200ms))
  run(edit practice, true, ticks_in(700ms))
  run(edit practice, false, ticks_in(4s))
  expect practice.round.cup().drops == 243 and practice.net() == some(83)

  practice.again()
  pour(edit practice, ticks_in(1850ms))
  expect practice.net() == some(-17) and practice.best() == some(83)
}

test "a try at a later cup has its own spills and its own best, and starts with a lighter pot" {
  var practice = cobalt()
  for _ in 0..2 {
    pour(edit practice, ticks_in(2100ms))
    practice.next_cup()
  }

  expect places(practice) == (1421, 344, 85) and practice.best() is none
  pour(edit practice, ticks_in(1850ms))
  expect spills(practice) == [16, 0, 0, 0] and practice.net() == some(-16)
  practice.again()
  expect places(practice) == (1421, 344, 85)
  pour(edit practice, ticks_in(2200ms))
  expect spills(practice) == [15, 0, 7, 0] and practice.best() == some(78)
  practice.next_cup()
  expect places(practice) == (1156, 587, 107)
  practice.start_over()
  expect places(practice) == (1850, 0, 0) and practice.best() == some(-40)
}

test "Next cup keeps the latest try, though an earlier one was better" {
  var practice = cobalt()
  pour(edit practice, ticks_in(2100ms))
  practice.again()
  pour(edit practice, ticks_in(2800ms))
  practice.next_cup()
  expect practice.round.cup_index == 1 and places(practice) == (1484, 158, 208)
}

test "a try that's thrown away before its last drops land has no net" {
  var practice = cobalt()
  run(edit practice, true, ticks_in(2100ms))
  practice.serve()
  run(edit practice, false, ticks_in(300ms))
  expect practice.net() is none and not practice.round.tea.air.is_empty()
  practice.again()
  expect practice == cobalt()
}

test "Next cup works a second after the verdict, and not a tick sooner" {
  var practice = cobalt()
  run(edit practice, true, ticks_in(2100ms))
  practice.serve()
  while not practice.is_waiting() {
    practice.next_cup()
    practice.tick(false)
  }

  for _ in 0..120 {
    practice.next_cup()
    expect practice.round.cup_index == 0
    practice.tick(true)
  }

  practice.next_cup()
  expect practice.round.cup_index == 1 and not practice.is_waiting()
}

test "after the fifth cup or with an empty pot, the potter waits for good, with the pot upright" {
  var practice = cobalt()
  (press, last_cup) = each((2100ms, 4), (20s, 0))
  for _ in 0..8 {
    pour(edit practice, ticks_in(press))
    practice.next_cup()
  }

  expect practice.is_waiting() and not practice.has_next_cup()
  expect practice.round.cup_index == last_cup and practice.round.pot.tilt == 0.0
}

test "with every spout, a row of cups gets the test's tea, though each is tried twice" {
  set_time_limit(2m)
  for count, glaze in Glaze.all {
    for spout in spouts_after(count) {
      var practice = Practice(glaze, spout), round = Round(spout, cups_for(glaze))
      while round.stage != :over {
        expect practice.round == round
        run(edit practice, true, ticks_in(1234ms))
        practice.again()
        pour(edit practice, ticks_in(2100ms))
        pour_until_next_cup(edit round, ticks_in(2100ms))
        expect practice.round.tea == round.tea
        practice.next_cup()
      }
    }
  }
}

type Move = hold(ticks: u8) | wait(ticks: u8) | finish | again | next_cup | start_over

type Press = tick(is_held: Bool) | serve

// A slow model, which has no snapshots. It plays the presses that were kept in a round of the test.
fn replay(spout: Spout, glaze: Glaze, cups: [List<Press>]) -> Round {
  var round = Round(spout, cups_for(glaze))
  for presses in cups {
    while round.stage is :admiring(_) | :moving(_) { round.tick(false) }
    for press in presses {
      if round.stage is :admiring(_) { break }
      match press {
        :tick(is_held) => round.tick(is_held)
        :serve => round.serve()
      }
    }
  }

  round
}

fn presses_of(move: Move) -> List<Press> {
  match move {
    :hold(ticks) => List.filled(Int(ticks), Press.tick(true))
    :wait(ticks) => List.filled(Int(ticks), Press.tick(false))
    :finish =>
      List.filled(220, Press.tick(true)) + [Press.serve] + List.filled(330, Press.tick(false))
    else => []
  }
}

test "whatever is thrown away, the tea is what the presses that were kept would pour in the test" (
  cures: [Spill],
  glaze: Glaze,
  moves: [Move],
) {
  set_time_limit(2m)
  spout = spout_after(cures)
  var practice = Practice(glaze, spout), kept: List<List<Press>> = [[]]
  for move in moves {
    match move {
      :again => {
        practice.again()
        kept[kept.size - 1].clear()
      }
      :start_over => {
        practice.start_over()
        kept = [[]]
      }
      :next_cup => {
        if practice.can_go_to_next_cup() { kept.push([]) }
        practice.next_cup()
      }
      else => for press in presses_of(move) {
        kept[kept.size - 1].push(press)
        match press {
          :tick(is_held) => practice.tick(is_held)
          :serve => practice.serve()
        }
      }
    }

    (in_pot, in_cups, on_cloth) = places(practice)
    expect in_pot + practice.round.tea.air.size + in_cups + on_cloth == 1850
  }

  wanted = replay(spout, glaze, kept)
  expect practice.round.tea == wanted.tea and practice.round.cup_index == wanted.cup_index
  expect practice.is_waiting() == (wanted.stage is :admiring(_))
}
