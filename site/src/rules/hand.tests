import ./game { Game }

// What's in the first cup after Space is held for 1,850 milliseconds.
fn cup_after_a_press(frame: Int, start: Int) -> Int {
  var hand = Hand(), game = Game()
  for time in 0..5000 {
    if time % frame == 0 { hand.play_until(edit game, F64(time)) }
    if time == start { hand.act(edit game, :hold(:key(" ")), F64(time)) }
    if time == start + 1850 { hand.act(edit game, :let_go(:key(" ")), F64(time)) }
  }

  game.round.cup().drops
}

test "the same press gives the same pour, wherever it falls between two frames" {
  for frame in [16, 33, 100] {
    expect [0, 10, 25, 60].map(start => cup_after_a_press(frame, start)) == [141, 141, 141, 141]
  }
}
