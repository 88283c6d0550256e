import test_tabs { BrowserTab, css, wait }
import ./helpers { Drops, ledger, numbers, open_game, play_round }

with test_tabs

// Returns the points that the review gave each pot.
fn play_game(tab: BrowserTab) -> List<Int> {
  // A whole game takes minutes, so this draws as few frames as it can.
  tab.set_frame_rate(4)
  var points = List<Int>()
  for pot in 1..=5 {
    expect tab.is_visible("Pot {pot} of 5")
    play_round(tab, 2s)
    points.push(numbers(tab, ".sum dd")[2])
    tab.press("enter")
  }

  points
}

test "a whole game adds up its five pots, keeps the best score, and can be played again" {
  set_time_limit(3m)
  tab = open_game()
  points = play_game(tab)
  total = points.sum()
  expect points.count(pot => pot > 0) >= 2
  expect tab.texts(css(".tally")) == [points.map(pot => "{pot}").join(" + ")]
  expect numbers(tab, ".finale h2 b") == [total] and numbers(tab, ".total b") == [total]
  expect tab.is_visible("That's your best yet.")
  expect tab.stored(:local, "best-score") == some("{total}")

  tab.click("Play again")
  expect tab.is_visible("Pot 1 of 5") and numbers(tab, ".total b") == [0]
  expect ledger(tab) == Drops { pot: 1850, air: 0, cups: 0, cloth: 0 }
}

test "a worse game leaves the best score alone" {
  set_time_limit(3m)
  tab = open_game()
  tab.store(:local, "best-score", "2400")
  _ = play_game(tab)
  expect tab.is_visible("Your best is 2,400.") and tab.stored(:local, "best-score") == some("2400")
}
