import ./cup { Style }
import ./helpers { Player, run }
import ./spout { Spout }

fn finish_round(edit game: Game, player: Player) {
  while game.round.stage != :over { player.pour_cup(edit game.round) }
}

fn second_spout(player: Player) -> Spout {
  var game = Game()
  finish_round(edit game, player)
  game.next_pot()
  game.round.pot.spout
}

test "different ways of pouring get different spouts" {
  expect second_spout(Player { speed: 200 }) == Spout().reshaped(:dribble)
  expect second_spout(Player { speed: 500 }) == Spout().reshaped(:overshoot)
  expect second_spout(Player { speed: 280, early: -110 }) == Spout().reshaped(:overflow)
}

test "a game is five pots, each with a full brew and a clean cloth" {
  var game = Game(), points = 0
  for title in ["Cobalt", "Celadon", "Oxblood", "Plum", "Shino"] {
    expect not game.is_over()
    game.next_pot()
    game.next_pot()
    expect game.glaze().title == title
    expect game.round.tea.in_pot == 1850 and game.round.tea.cloth.stains.is_empty()
    finish_round(edit game, Player { speed: 260 })
    points += game.round.points()
  }

  game.next_pot()
  expect game.is_over() and game.points() == points and points > 1500
}

test "each pot gets the row of cups and the spout that the review promised" {
  var game = Game(), first_cups = List<(Style, Int)>()
  for _ in 0..4 {
    finish_round(edit game, Player { speed: 260 })
    (glaze, spout) = (game.next_glaze(), game.next_spout())
    game.next_pot()
    expect game.glaze() == glaze and game.round.pot.spout == spout
    expect game.round.tea.in_cups() == 0
    first_cups.push((game.round.cup().style, game.round.cup().line))
  }

  expect first_cups == [(:bowl, 224), (:mug, 296), (:demitasse, 160), (:beaker, 276)]
}

test "only the first three cups of a game have a forecast" {
  var game = Game(), has_forecast = List<Bool>()
  for _ in 0..6 {
    has_forecast.push(game.forecast() is not none)
    Player { speed: 260 }.pour_cup(edit game.round)
    game.next_pot()
  }

  expect has_forecast == [true, true, true, false, false, false]
}

type Move = hold(ticks: u8) | wait(ticks: u8) | serve | put_down | next_pot

test "whatever is pressed, the drops add up and served cups stay as they were" (moves: [Move]) {
  var game = Game()
  for move in moves {
    served = copy game.round.served()
    match move {
      :hold(ticks) => run(edit game, true, ticks)
      :wait(ticks) => run(edit game, false, ticks)
      :serve => game.serve()
      :put_down => game.put_down()
      :next_pot => {
        game.next_pot()
        continue
      }
    }

    tea = game.round.tea
    expect tea.in_pot + tea.air.size + tea.in_cups() + tea.cloth.drops() == 1850
    expect tea.cups[..served.size] == served
  }
}
