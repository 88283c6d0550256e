// When the game lets go of the pot for the player, and what takes hold of it again.
import test_tabs { BrowserTab, becomes_true, css, wait }
import ./helpers {
  Screen, hold_space, is_help_open, is_tilting, ledger, numbers, open_game, open_practice,
  play_round, repeat_space, try_place,
}

with test_tabs

// A new pot waits for a fresh press

// Something that's down when a pot begins. A key repeats, and a pointer moves.
type Held = space | enter | mouse | finger

fn press(tab: BrowserTab, held: Held) {
  match held {
    :space | :enter => tab.key_down(held.name)
    :mouse => {
      tab.point_at(css("#scene"), 100.0, 100.0)
      tab.pointer_down()
    }
    :finger => tab.finger_down(css("#scene"), 100.0, 100.0)
  }
}

fn expect_pot_to_wait(tab: BrowserTab, held: Held) {
  match held {
    :space | :enter => tab.key_repeat(held.name)
    :mouse => tab.point_at(css("#scene"), 102.0, 100.0)
    :finger => tab.finger_move(css("#scene"), 102.0, 100.0)
  }

  wait(1s)
  expect ledger(tab).pot == 1850 and tab.is_visible("Practice")
  match held {
    :space | :enter => tab.key_up(held.name)
    :mouse => tab.pointer_up()
    :finger => tab.finger_up()
  }
}

test "every new pot waits for a fresh press, whatever has been held since a pour or a review" {
  set_time_limit(6m)
  held = each(Held.all)
  tab = open_game()
  for pot in 1..=6 {
    is_from_pour = pot % 2 == 1
    if is_from_pour { press(tab, held) } else { tab.key_down("space") }
    expect becomes_true(10s, () => tab.is_visible("Put it down"))
    if not is_from_pour { tab.key_up("space") }
    tab.press("d")
    if not is_from_pour { press(tab, held) }
    wait(1s)
    way_on = css(".review .primary")
    if held == :mouse { tab.press_in(way_on, "enter") } else { tab.click(way_on) }
    expect tab.is_visible("Pot {pot % 5 + 1} of 5")
    expect_pot_to_wait(tab, held)
  }
}

test "the first pot waits too, if a key has been held since before the page loaded" {
  held = each(Held.space, Held.enter)
  tab = open_game()
  press(tab, held)
  tab.reload()
  expect_pot_to_wait(tab, held)
}

test "a Space that's still held and repeating doesn't pour the next pot, and a fresh one does" {
  set_time_limit(3m)
  tab = open_game(screen: Screen(1280, 800))
  tab.key_down("space")
  repeat_space(tab, 9s)
  tab.press("d")
  repeat_space(tab, 2s)
  tab.click("Try the Celadon pot")
  repeat_space(tab, 3s)
  expect ledger(tab).pot == 1850 and tab.is_visible("Practice")

  tab.key_up("space")
  hold_space(tab, 1s)
  expect ledger(tab).pot < 1850
}

test "the Enter that leaves a review doesn't pour the next pot, though it repeats" {
  set_time_limit(2m)
  tab = open_game()
  play_round(tab, 2300ms)
  tab.key_down("enter")
  tab.key_repeat("enter")
  wait(2s)
  expect tab.is_visible("Pot 2 of 5") and ledger(tab).pot == 1850
}

test "a button that's held until the pot runs dry doesn't stay held for the next pot" {
  set_time_limit(2m)
  tab = open_game()
  tab.hover("Hold to pour")
  tab.pointer_down()
  wait(25s)
  expect tab.texts(css(".scorecard small"))[2..] == ["Empty", "Empty", "Empty"]
  expect numbers(tab, ".sum dd")[2] == 0
  tab.pointer_up()
  tab.click("Try the Celadon pot")
  wait(2s)
  expect ledger(tab).pot == 1850
}

test "a finger that lets go while the potter waits doesn't pour the next cup" {
  tab = open_practice()
  tab.finger_down("Hold to pour", 20.0, 20.0)
  wait(1500ms)
  tab.press("right")
  wait(3s)
  tab.finger_up()
  left = ledger(tab)
  tab.click("Next cup")
  wait(2s)
  expect ledger(tab) == left and try_place(tab) == ["Cup 2 of 5"]
}

// An interruption lets go until a key repeats

test "leaving the tab lets go of the pot" {
  tab = open_game()
  tab.key_down("space")
  wait(1s)
  expect is_tilting(tab)
  tab.hide()
  wait(30s)
  tab.show()
  wait(2s)
  expect not is_tilting(tab) and ledger(tab).pot > 1750
}

test "opening the help lets go of the pot, and nothing pours behind it" {
  tab = open_game()
  tab.key_down("space")
  tab.click("How to play")
  expect not is_tilting(tab)
  tab.key_repeat("space")
  wait(2s)
  tab.click("Back to the tea")
  expect not is_help_open(tab) and ledger(tab).pot == 1850
}

test "a Space that's still down takes hold again after the help, but not after Again" {
  tab = open_game()
  tab.key_down("space")
  wait(100ms)
  tab.click("How to play")
  wait(2s)
  tab.click("Back to the tea")
  expect ledger(tab).pot == 1850 and not is_tilting(tab)
  tab.key_repeat("space")
  expect is_tilting(tab)
  tab.key_up("space")

  tab.click("Practice")
  tab.key_down("space")
  expect is_tilting(tab)
  tab.click("Again")
  tab.key_repeat("space")
  expect not is_tilting(tab)
}
