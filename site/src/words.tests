import ./rules/cup { Cup }
import ./rules/game { Game }

// A teacup whose line is at 240 drops.
fn verdict_at(drops: Int) -> Text {
  var cup = Cup(:teacup, 0.0, 75)
  for _ in 0..drops { _ = cup.take_drop() }
  verdict(cup)
}

test "a verdict says how far a cup is from its line" {
  expect [0, 234, 235, 245, 246].map(verdict_at)
    == ["Empty", "6 short", "On the line", "On the line", "6 over"]
}

// Pours steadily, and serves the first cup once it has this many drops.
fn remark_after(drops: Int) -> Text {
  var game = Game()
  while game.round.cup().drops < drops { game.tick(game.round.pot.speed() < 260) }
  game.serve()
  while game.round.served().is_empty() { game.tick(false) }
  remark(game)
}

test "the potter's advice on a served cup points the right way" {
  expect remark_after(50).ends_with(" short. We'll say that it's room for milk.")
  expect remark_after(200).ends_with(" over. Let go a little sooner.")
  expect remark_after(320) == "Full to the brim! Let go much sooner."
}

test "the potter doesn't call a cup missed before anything has been poured at it" {
  var game = Game()
  for _ in 0..200 { game.tick(true) }
  game.serve()
  for _ in 0..600 { game.tick(false) }
  expect game.round.cup_index == 1 and remark(game).starts_with("Too slow and it clings")
}

expect on_stains(none) == "Not a drop on the cloth! I won't touch that spout."
