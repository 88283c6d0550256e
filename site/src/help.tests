import test_tabs { css, wait }
import ./helpers { ledger, open_game, play_round }

with test_tabs

// The page takes Space for pouring, which mustn't cost a button its keys where nothing can pour.
test "either key presses a button wherever it can't pour" {
  set_time_limit(2m)
  key = each("space", "enter")
  tab = open_game()
  tab.set_frame_rate(4)
  tab.click("How to play")
  tab.press_in("Back to the tea", key)
  wait(1s)
  expect tab.count(css("dialog")) == 0 and ledger(tab).pot == 1850

  play_round(tab, 2s)
  tab.press_in("How to play", key)
  expect tab.count(css("dialog")) == 1
  tab.press_in("Back to the tea", key)
  expect tab.count(css("dialog")) == 0
  tab.press_in("Turn the sound off", key)
  expect tab.is_visible("Turn the sound on")
  tab.press_in("Try the Celadon pot", key)
  expect tab.is_visible("Pot 2 of 5")
}
