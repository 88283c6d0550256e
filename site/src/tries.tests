import test_tabs { BrowserTab, becomes_true, css, wait }
import ./helpers { Drops, hold_space, ledger, numbers, open_game, pour, remark }

with test_tabs

const full_pot = Drops { pot: 1850, air: 0, cups: 0, cloth: 0 }

fn open_practice() -> BrowserTab {
  tab = open_game()
  tab.set_frame_rate(4)
  tab.click("Practice")
  tab
}

fn header(tab: BrowserTab) -> List<Text> { tab.texts(css(".standing p")) }

// The cup, and the best net at it.
fn place(tab: BrowserTab) -> List<Text> { tab.texts(css(".place > *")) }

// The verdict, the points and the net.
fn figures(tab: BrowserTab) -> List<Text> { tab.texts(css(".figures > *")) }

// What was dribbled, fell short, overshot and ran over.
fn spills(tab: BrowserTab) -> List<Int> { numbers(tab, ".try li b") }

test "a try shows its figures and waits, and R starts it again" {
  set_time_limit(2m)
  tab = open_practice()
  expect header(tab) == ["Practice", "Cobalt pot"] and place(tab) == ["Cup 1 of 5"]
  pour(tab, 2800ms)
  expect figures(tab) == ["82 short", "0 points", "Net -208"]
  expect tab.texts(css(".try li")) == ["17 dribbled", "0 fell short", "191 overshot", "0 ran over"]
  hold_space(tab, 2s)
  expect ledger(tab) == Drops { pot: 1484, air: 0, cups: 158, cloth: 208 }

  tab.press("r")
  expect ledger(tab) == full_pot and figures(tab) == []
  hold_space(tab, 1850ms)
  wait(200ms)
  hold_space(tab, 700ms)
  wait(4s)
  expect figures(tab) == ["On the line", "100 points", "Net 83"]
  expect ledger(tab).cups == 243 and spills(tab) == [17, 0, 0, 0]

  tab.press("shift+r")
  pour(tab, 1850ms)
  expect figures(tab) == ["99 short", "0 points", "Net -17"]
  expect place(tab) == ["Cup 1 of 5", "Best net 83"]
}

test "Next cup keeps a try, Again goes back to this cup, and Start over to the first" {
  set_time_limit(2m)
  tab = open_practice()
  pour(tab, 2100ms)
  tab.click("Next cup")
  pour(tab, 2100ms)
  tab.press("right")
  third_cup = Drops { pot: 1421, air: 0, cups: 344, cloth: 85 }
  expect ledger(tab) == third_cup and place(tab) == ["Cup 3 of 5"]

  pour(tab, 1850ms)
  expect figures(tab) == ["69 short", "0 points", "Net -16"] and spills(tab) == [16, 0, 0, 0]
  tab.click("Again")
  expect ledger(tab) == third_cup
  pour(tab, 2200ms)
  expect figures(tab) == ["On the line", "100 points", "Net 78"] and spills(tab) == [15, 0, 7, 0]
  tab.click("Next cup")
  expect ledger(tab) == Drops { pot: 1156, air: 0, cups: 587, cloth: 107 }

  hold_space(tab, 1500ms)
  tab.click("Start over")
  expect ledger(tab) == full_pot and place(tab) == ["Cup 1 of 5", "Best net -40"]
}

test "neither a late press nor a → that's still held skips a try's figures" {
  tab = open_practice()
  tab.set_frame_rate(10)
  hold_space(tab, 1500ms)
  tab.key_down("right")
  expect becomes_true(3s, () => figures(tab) != [])
  wait(700ms)
  expect tab.is_disabled("Next cup")
  tab.key_up("right")
  tab.key_down("right")
  wait(300ms)
  tab.key_repeat("right")
  expect place(tab)[0] == "Cup 1 of 5" and tab.is_enabled("Next cup")
  tab.key_up("right")
  tab.press("right")
  expect place(tab) == ["Cup 2 of 5"]
}

test "a short cup can be topped up in practice, and has no net until it's finished" {
  tab = open_practice()
  hold_space(tab, 1850ms)
  wait(3s)
  expect remark(tab).starts_with("99 drops short.") and figures(tab) == []
  tab.press("r")
  expect place(tab) == ["Cup 1 of 5"] and tab.is_disabled("Move on")
}

test "going back in mid-pour leaves the test untouched, and it offers practice until it tilts" {
  tab = open_practice()
  tab.key_down("space")
  wait(1500ms)
  expect ledger(tab).air > 0
  tab.click("Back to the test")
  tab.key_repeat("space")
  wait(4s)
  expect ledger(tab) == full_pot and header(tab) == ["Pot 1 of 5", "Score 0"]
  expect tab.is_visible("Practice")

  tab.key_up("space")
  picture = tab.bounding_box(css("#scene"))
  hold_space(tab, 100ms)
  expect not tab.is_visible("Practice") and tab.bounding_box(css("#scene")) == picture
  wait(2s)
  expect not tab.is_visible("Practice")
}

test "R does nothing in the test" {
  tab = open_game()
  tab.key_down("space")
  tab.press("r")
  wait(1s)
  expect ledger(tab).pot < 1850
}

test "a finger that lets go while the potter waits doesn't pour the next cup" {
  tab = open_practice()
  tab.finger_down("Hold to pour", 20.0, 20.0)
  wait(1500ms)
  tab.press("right")
  wait(3s)
  tab.finger_up()
  left = ledger(tab)
  tab.click("Next cup")
  wait(2s)
  expect ledger(tab) == left and place(tab) == ["Cup 2 of 5"]
}

test "while the potter waits, either key presses a button, but a late one presses none" {
  key = each("space", "enter")
  tab = open_practice()
  tab.click("Turn the sound off")
  pour(tab, 1500ms)
  tab.press(key)
  expect tab.is_visible("Turn the sound on") and figures(tab) != []
  tab.press_in("Again", key)
  wait(1s)
  expect ledger(tab) == full_pot and tab.is_focused("Hold to pour")
}

test "random clicks and keys don't break practice" {
  set_time_limit(2m)
  tab = open_practice()
  pour(tab, 1500ms)
  tab.run_random_steps(30)
}
