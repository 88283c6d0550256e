import test_tabs { BrowserTab, becomes_true, css, wait }
import ./helpers { Drops, ledger, numbers, open_game, play_round }

with test_tabs

// Returns the points that the review gave each pot.
fn play_game(tab: BrowserTab) -> List<Int> {
  // A whole game takes minutes, so this draws as few frames as it can.
  tab.set_frame_rate(4)
  var points = List<Int>()
  for pot in 1..=5 {
    expect tab.is_visible("Pot {pot} of 5")
    play_round(tab, 2s)
    points.push(numbers(tab, ".sum dd")[2])
    tab.press("enter")
  }

  points
}

test "a whole game adds up its five pots, keeps the best score, and can be played again" {
  set_time_limit(6m)
  tab = open_game()
  points = play_game(tab)
  total = points.sum()
  expect points.count(pot => pot > 0) >= 2
  expect tab.texts(css(".tally")) == [points.map(pot => "{pot}").join(" + ")]
  expect numbers(tab, ".finale h2 b") == [total] and numbers(tab, ".total b") == [total]
  expect tab.is_visible("That's your best yet.")
  expect tab.stored(:local, "best-score") == some("{total}")

  tab.click("Play again")
  expect tab.is_visible("Pot 1 of 5") and numbers(tab, ".total b") == [0]
  expect ledger(tab) == Drops { pot: 1850, air: 0, cups: 0, cloth: 0 }

  // The same presses tie the best score, which doesn't beat it.
  expect play_game(tab) == points and tab.texts(css(".best")) == ["Your best is {total}."]
}

test "a worse game leaves the best score alone" {
  set_time_limit(3m)
  tab = open_game()
  tab.store(:local, "best-score", "2400")
  _ = play_game(tab)
  expect tab.is_visible("Your best is 2,400.") and tab.stored(:local, "best-score") == some("2400")
}

// Taps each of the game's keys, and each button that has just come up.
fn tap_everything(tab: BrowserTab) {
  (page, buttons) = (tab.bounding_box(css("main")), tab.bounding_boxes(css(".review button")))
  for key in ["space", "enter", "right"] { tab.press(key) }
  for button in buttons {
    tab.finger_down(css("main"), button.x + 20.0 - page.x, button.y + 20.0 - page.y)
    tab.finger_up()
  }
}

test "no tap leaves a review or the final score at once, and after a second its button does" {
  set_time_limit(3m)
  tab = open_game()
  tab.resize(768, 1024)
  tab.set_frame_rate(4)
  for pot in 1..=5 {
    tab.key_down("space")
    expect becomes_true(40s, () => tab.count(css(".review")) == 1)
    tab.key_up("space")
    for _ in 0..2 {
      tap_everything(tab)
      expect tab.count(css(".review")) == 1 and tab.is_visible("Pot {pot} of 5")
      wait(500ms)
    }

    tab.click(css(".review .primary"))
    expect tab.count(css(".review")) == 0 and tab.is_visible("Pot {pot % 5 + 1} of 5")
  }
}
