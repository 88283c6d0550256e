import test_tabs { BrowserTab, css, wait }
import ./helpers {
  Drops, full_pot, hold_space, is_help_open, ledger, numbers, open_game, play_round, remark,
}

with test_tabs

fn is_tilting(tab: BrowserTab) -> Bool { tab.count(css("#pour.held")) == 1 }

test "the page opens on a full pot, and says what to do" {
  tab = open_game()
  expect tab.texts(css(".ledger dt")) == ["In the pot", "In the air", "In cups", "On the cloth"]
  expect ledger(tab) == full_pot
  expect remark(tab).starts_with("Fill it to the red line.")
  expect tab.is_visible("Pot 1 of 5") and tab.is_disabled("Move on")
}

test "the ledger adds up all through a pour" {
  tab = open_game(frames_a_second: 10)
  tab.key_down("space")
  var most_in_air = 0
  for step in 0..20 {
    if step == 9 { tab.key_up("space") }
    wait(200ms)
    drops = ledger(tab)
    expect drops.pot + drops.air + drops.cups + drops.cloth == 1850
    most_in_air = max(most_in_air, drops.air)
  }

  expect most_in_air > 40 and ledger(tab).air == 0 and ledger(tab).cups > 100
}

fn ledger_after_a_pour(frames_a_second: Int) -> Drops {
  tab = open_game(frames_a_second: frames_a_second)
  wait(1s)
  hold_space(tab, 1600ms)
  wait(1600ms)
  drops = ledger(tab)
  tab.close()
  drops
}

test "the same press gives the same pour on a screen whose frames aren't whole ticks" {
  set_time_limit(2m)
  slow = ledger_after_a_pour(10)
  expect slow.cups > 50 and ledger_after_a_pour(25) == slow
}

test "a finger that holds the picture for 1,850 ms pours 141 drops, wherever it falls in a frame" {
  tab = open_game(frames_a_second: 10)
  wait(each(0ms, 10ms, 25ms, 60ms))
  tab.finger_down(css("#scene"), 100.0, 100.0)
  wait(1850ms)
  tab.finger_up()
  wait(3s)
  expect ledger(tab).cups == 141
}

test "a short cup is scored by how short it is, less what was spilled" {
  tab = open_game(frames_a_second: 10)
  for _ in 0..2 {
    hold_space(tab, 1600ms)
    wait(2500ms)
  }

  short = 240 - ledger(tab).cups
  expect 5 < short < 40
  expect remark(tab) == "{short} drops short. Top it up and risk a dribble, or move on?"
  tab.click("Move on")
  wait(200ms)
  points = 100 - 2 * (short - 5)
  expect tab.texts(css(".scorecard li"))[..2] == ["{points} {short} short", "– Cup 2"]
  expect numbers(tab, ".total b") == [points - ledger(tab).cloth]
}

test "a cup that reaches the line gets full marks, and the pot moves on by itself" {
  tab = open_game()
  for _ in 0..2 {
    hold_space(tab, 1700ms)
    wait(2s)
  }

  expect 235 <= ledger(tab).cups <= 245 and remark(tab) == "Right on the line. Lovely."
  wait(2s)
  expect tab.texts(css(".perfect")) == ["100 On the line"]
  expect tab.texts(css(".scorecard [aria-current]")) == ["– Cup 2"]
}

test "a timid press stains the cloth and leaves nothing to serve" {
  tab = open_game()
  hold_space(tab, 600ms)
  wait(3s)
  expect ledger(tab).cups == 0 and ledger(tab).cloth > 5
  expect remark(tab).starts_with("Too timid.") and tab.is_disabled("Move on")
}

test "moving on again and again serves just one cup" {
  tab = open_game()
  hold_space(tab, 1500ms)
  wait(2s)
  for _ in 0..8 {
    tab.press("right")
    wait(400ms)
  }

  expect tab.count(css(".served")) == 1
  expect tab.texts(css(".scorecard [aria-current]")) == ["– Cup 2"]
}

test "the button and the picture can both be held, and let go anywhere" {
  tab = open_game()
  for target in ["#pour", "#scene"] {
    before = ledger(tab).pot
    tab.hover(css(target))
    tab.pointer_down()
    wait(1s)
    tab.point_at(css("h1"), 5.0, 5.0)
    expect is_tilting(tab)
    tab.pointer_up()
    wait(2s)
    expect not is_tilting(tab) and ledger(tab).pot < before - 20
  }
}

test "Enter holds the button that has the focus" {
  tab = open_game()
  tab.focus("Hold to pour")
  tab.key_down("enter")
  expect is_tilting(tab)
  tab.key_up("enter")
  expect not is_tilting(tab)
}

test "Enter holds nothing with Shift, or while another button has the focus" {
  tab = open_game()
  if each(false, true) { tab.key_down("shift") } else { tab.focus("Turn the sound off") }
  tab.key_down("enter")
  expect not is_tilting(tab)
}

test "a second finger doesn't interrupt a pour" {
  tab = open_game()
  tab.finger_down(css("#scene"), 100.0, 100.0)
  tab.finger_down(css("#scene"), 300.0, 100.0, finger: 2)
  tab.finger_up(finger: 2)
  expect is_tilting(tab)
  tab.finger_up()
  expect not is_tilting(tab)
}

test "leaving the tab lets go of the pot" {
  tab = open_game()
  tab.key_down("space")
  wait(1s)
  expect is_tilting(tab)
  tab.hide()
  wait(30s)
  tab.show()
  wait(2s)
  expect not is_tilting(tab) and ledger(tab).pot > 1750
}

test "the sound stays off after a reload, and Space still pours after it's clicked" {
  tab = open_game()
  tab.click("Turn the sound off")
  hold_space(tab, 1s)
  expect ledger(tab).pot < 1850 and tab.is_visible("Turn the sound on")
  tab.reload()
  expect tab.is_visible("Turn the sound on")
}

test "a reload begins a new game" {
  set_time_limit(2m)
  tab = open_game()
  play_round(tab, 2s)
  tab.click("Try the Celadon pot")
  hold_space(tab, 1s)
  expect tab.is_visible("Pot 2 of 5") and ledger(tab).pot < 1850
  tab.reload()
  expect tab.is_visible("Pot 1 of 5") and numbers(tab, ".total b") == [0]
  expect ledger(tab) == full_pot
}

test "opening the help lets go of the pot, and nothing pours behind it" {
  tab = open_game()
  tab.key_down("space")
  tab.click("How to play")
  expect not is_tilting(tab) and tab.has_text(css("dialog"), "within 5 drops of the line")
  expect tab.has_text(
    css("dialog"),
    "Practice with a pot while it's upright and no tea has left it",
  )
  expect tab.has_text(css("dialog"), "too much to score, Put it down, or D, ends it at once.")
  tab.key_repeat("space")
  wait(2s)
  tab.click("Back to the tea")
  expect not is_help_open(tab) and ledger(tab).pot == 1850
}

// The page takes Space for pouring, which mustn't cost a button its keys where nothing can pour.
test "either key presses a button wherever it can't pour" {
  set_time_limit(2m)
  key = each("space", "enter")
  tab = open_game()
  tab.click("How to play")
  tab.press_in("Back to the tea", key)
  wait(1s)
  expect not is_help_open(tab) and ledger(tab).pot == 1850

  play_round(tab, 2s)
  tab.press_in("How to play", key)
  expect is_help_open(tab)
  tab.press_in("Back to the tea", key)
  expect not is_help_open(tab)
  tab.press_in("Turn the sound off", key)
  expect tab.is_visible("Turn the sound on")
  tab.press_in("Try the Celadon pot", key)
  expect tab.is_visible("Pot 2 of 5")
}

test "random clicks and keys don't break the page" {
  set_time_limit(2m)
  open_game().run_random_steps(40)
}

test "a pot that's poured well gets five cups on the line, with a word from the potter at each" {
  set_time_limit(2m)
  tab = open_game()
  var said = List<Text>()
  for (first, second) in [(1500, 1150), (1400, 1100), (1400, 950), (1400, 850), (1200, 1050)] {
    said.push(remark(tab))
    hold_space(tab, Duration.from_ms(first))
    wait(200ms)
    hold_space(tab, Duration.from_ms(second))
    wait(6s)
  }

  expect said[2..] == [
    "The pot's getting lighter. It'll tip faster now.",
    "No more pale band. From here on, you judge it by eye.",
    "Last cup. Steady.",
  ]
  expect tab.texts(css(".scorecard small")) == List.filled(5, "On the line")
  expect numbers(tab, ".spills b") == [73, 0, 0, 0] and numbers(tab, ".sum dd") == [500, -73, 427]

  review = tab.screen()
  tab.press("shift+enter")
  expect tab.screen() == review
  tab.press("enter")
  expect tab.is_visible("Pot 2 of 5")
  expect remark(tab) == "Fresh from the kiln. Let's see how this one pours."
}

test "a Space that's still down takes hold again after the help, but not after Again" {
  tab = open_game()
  tab.key_down("space")
  wait(100ms)
  tab.click("How to play")
  wait(2s)
  tab.click("Back to the tea")
  expect ledger(tab).pot == 1850 and not is_tilting(tab)
  tab.key_repeat("space")
  expect is_tilting(tab)
  tab.key_up("space")

  tab.click("Practice")
  tab.key_down("space")
  expect is_tilting(tab)
  tab.click("Again")
  tab.key_repeat("space")
  expect not is_tilting(tab)
}
