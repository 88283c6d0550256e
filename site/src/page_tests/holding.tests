// What holds the pot, and that a press pours the same on every screen.
import test_tabs { css, wait }
import ./helpers { Drops, hold_space, is_tilting, ledger, open_game }

with test_tabs

test "the button and the picture can both be held, and let go anywhere" {
  tab = open_game()
  for target in ["#pour", "#scene"] {
    before = ledger(tab).pot
    tab.hover(css(target))
    tab.pointer_down()
    wait(1s)
    tab.point_at(css("h1"), 5.0, 5.0)
    expect is_tilting(tab)
    tab.pointer_up()
    wait(2s)
    expect not is_tilting(tab) and ledger(tab).pot < before - 20
  }
}

test "Enter holds the button that has the focus" {
  tab = open_game()
  tab.focus("Hold to pour")
  tab.key_down("enter")
  expect is_tilting(tab)
  tab.key_up("enter")
  expect not is_tilting(tab)
}

test "Enter holds nothing with Shift, or while another button has the focus" {
  tab = open_game()
  if each(false, true) { tab.key_down("shift") } else { tab.focus("Turn the sound off") }
  tab.key_down("enter")
  expect not is_tilting(tab)
}

test "a second finger doesn't interrupt a pour" {
  tab = open_game()
  tab.finger_down(css("#scene"), 100.0, 100.0)
  tab.finger_down(css("#scene"), 300.0, 100.0, finger: 2)
  tab.finger_up(finger: 2)
  expect is_tilting(tab)
  tab.finger_up()
  expect not is_tilting(tab)
}

fn ledger_after_a_pour(frames_a_second: Int) -> Drops {
  tab = open_game(frames_a_second: frames_a_second)
  wait(1s)
  hold_space(tab, 1600ms)
  wait(1600ms)
  drops = ledger(tab)
  tab.close()
  drops
}

test "the same press gives the same pour on a screen whose frames aren't whole ticks" {
  set_time_limit(2m)
  slow = ledger_after_a_pour(10)
  expect slow.cups > 50 and ledger_after_a_pour(25) == slow
}

test "a finger that holds the picture for 1,850 ms pours 141 drops, wherever it falls in a frame" {
  tab = open_game(frames_a_second: 10)
  wait(each(0ms, 10ms, 25ms, 60ms))
  tab.finger_down(css("#scene"), 100.0, 100.0)
  wait(1850ms)
  tab.finger_up()
  wait(3s)
  expect ledger(tab).cups == 141
}
