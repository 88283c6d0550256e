// The end of a game: its total, the potter's judgment and the best score.
import test_tabs { BrowserTab, css, wait }
import ./helpers { full_pot, hold_space, ledger, numbers, open_game, play_pots, play_round, remark }

with test_tabs

// Returns the points that the review gave each pot.
fn play_game(tab: BrowserTab) -> List<Int> {
  var points = List<Int>()
  for pot in 1..=5 {
    expect tab.is_visible("Pot {pot} of 5")
    play_round(tab, 2s)
    points.push(numbers(tab, ".sum dd")[2])
    tab.press("enter")
  }

  points
}

test "a whole game adds up its five pots, keeps the best score, and can be played again" {
  set_time_limit(6m)
  tab = open_game()
  points = play_game(tab)
  total = points.sum()
  expect points.count(pot => pot > 0) >= 2
  expect tab.texts(css(".tally")) == [points.map(pot => "{pot}").join(" + ")]
  expect numbers(tab, ".finale h2 b") == [total] and numbers(tab, ".total b") == [total]
  expect tab.is_visible("That's your best yet.")
  expect tab.stored(:local, "best-score") == some("{total}")

  tab.click("Play again")
  expect tab.is_visible("Pot 1 of 5") and numbers(tab, ".total b") == [0]
  expect ledger(tab) == full_pot

  // The same presses tie the best score, which doesn't beat it.
  expect play_game(tab) == points and tab.texts(css(".best")) == ["Your best is {total}."]
}

test "a worse game leaves the best score alone" {
  set_time_limit(3m)
  tab = open_game()
  tab.store(:local, "best-score", "2400")
  _ = play_game(tab)
  expect tab.is_visible("Your best is 2,400.") and tab.stored(:local, "best-score") == some("2400")
}

test "a game with no points gets the potter's lowest praise, and no word of a best score" {
  set_time_limit(2m)
  tab = open_game()
  for _ in 0..5 {
    hold_space(tab, 7s)
    tab.press("d")
    wait(1500ms)
    tab.press("enter")
  }

  expect numbers(tab, ".finale h2 b") == [0] and not tab.has_text(css(".finale"), "best")
  expect remark(tab) == "Well, the cloth has had a good drink. Shall I put the kettle on again?"
}

test "after a middling game, the potter shares the blame" {
  set_time_limit(4m)
  tab = open_game()
  play_pots(tab, 5, 2100ms)
  expect numbers(tab, ".finale h2 b") == [703]
  expect remark(tab) == "Some of that was the pots' fault. Not all of it."
}
