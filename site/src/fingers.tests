// Tapping a button while another finger is on the screen.
import test_tabs { BrowserTab, css, wait }
import ./helpers { Drops, Screen, ledger, numbers }

with test_tabs

const full_pot = Drops { pot: 1850, air: 0, cups: 0, cloth: 0 }

fn hold_picture(tab: BrowserTab) { tab.finger_down(css("#scene"), 100.0, 100.0) }

fn touch(tab: BrowserTab, button: Str) { tab.finger_down(button, 20.0, 20.0, finger: 2) }

fn tap(tab: BrowserTab, button: Str) {
  touch(tab, button)
  tab.finger_up(finger: 2)
}

test "a second finger puts the pot down as it lifts, and goes on to a pot that stays upright" {
  set_time_limit(2m)
  tab = Screen(360, 640).open_game()
  hold_picture(tab)
  wait(7400ms)
  touch(tab, "Put it down")
  wait(100ms)
  tab.finger_up(finger: 2)
  expect numbers(tab, ".spills b") == [12, 0, 539, 445]

  wait(2s)
  tap(tab, "Try the Celadon pot")
  wait(3s)
  expect tab.is_visible("Pot 2 of 5") and ledger(tab) == full_pot
}

test "a thumb that overlaps the pour by 20 ms moves on, unless it slides off the button" {
  slides_off = each(false, true)
  tab = Screen(667, 375).open_game()
  hold_picture(tab)
  wait(1830ms)
  touch(tab, "Move on")
  wait(20ms)
  tab.finger_up()
  if slides_off { tab.finger_move("Move on", 20.0, -30.0, finger: 2) }
  wait(50ms)
  tab.finger_up(finger: 2)
  wait(4s)
  expect ledger(tab) == Drops { pot: 1692, air: 0, cups: 141, cloth: 17 }
  expect tab.texts(css(".served small")) == if slides_off { [] } else { ["99 short"] }
  expect tab.texts(css("[aria-current] small")) == [if slides_off { "Cup 1" } else { "Cup 2" }]
}

test "a second finger takes any way back in mid-pour, and the first pours no more" {
  button = each("Again", "Start over", "Back to the test")
  tab = Screen(360, 640).open_game()
  tab.tap("Practice")
  hold_picture(tab)
  wait(2300ms)
  tap(tab, button)
  expect ledger(tab) == full_pot
  wait(2s)
  expect ledger(tab) == full_pot and tab.is_visible("Pot 1 of 5") == (button == "Back to the test")
}

test "one tap of a second finger turns the sound off, and leaves it off" {
  tab = Screen(360, 640).open_game()
  hold_picture(tab)
  tap(tab, "Turn the sound off")
  wait(1s)
  tab.finger_up()
  wait(1s)
  expect tab.is_visible("Turn the sound on")
}
