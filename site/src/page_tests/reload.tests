// What lasts through a reload. finale.tests has the best score.
import test_tabs
import ./helpers { full_pot, hold_space, ledger, numbers, open_game, play_round }

with test_tabs

test "the sound stays off after a reload, and Space still pours after it's clicked" {
  tab = open_game()
  tab.click("Turn the sound off")
  hold_space(tab, 1s)
  expect ledger(tab).pot < 1850 and tab.is_visible("Turn the sound on")
  tab.reload()
  expect tab.is_visible("Turn the sound on")
}

test "a reload begins a new game" {
  set_time_limit(2m)
  tab = open_game()
  play_round(tab, 2s)
  tab.click("Try the Celadon pot")
  hold_space(tab, 1s)
  expect tab.is_visible("Pot 2 of 5") and ledger(tab).pot < 1850
  tab.reload()
  expect tab.is_visible("Pot 1 of 5") and numbers(tab, ".total b") == [0]
  expect ledger(tab) == full_pot
}
