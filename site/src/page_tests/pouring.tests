// A pot's test: the ledger, the cups' scores and what the potter says.
import test_tabs { css, wait }
import ./helpers { full_pot, hold_space, ledger, numbers, open_game, remark }

with test_tabs

test "the page opens on a full pot, and says what to do" {
  tab = open_game()
  expect tab.texts(css(".ledger dt")) == ["In the pot", "In the air", "In cups", "On the cloth"]
  expect ledger(tab) == full_pot
  expect remark(tab).starts_with("Fill it to the red line.")
  expect tab.is_visible("Pot 1 of 5") and tab.is_disabled("Move on")
}

test "the ledger adds up all through a pour" {
  tab = open_game(frames_a_second: 10)
  tab.key_down("space")
  var most_in_air = 0
  for step in 0..20 {
    if step == 9 { tab.key_up("space") }
    wait(200ms)
    drops = ledger(tab)
    expect drops.pot + drops.air + drops.cups + drops.cloth == 1850
    most_in_air = max(most_in_air, drops.air)
  }

  expect most_in_air > 40 and ledger(tab).air == 0 and ledger(tab).cups > 100
}

test "a short cup is scored by how short it is, less what was spilled" {
  tab = open_game(frames_a_second: 10)
  for _ in 0..2 {
    hold_space(tab, 1600ms)
    wait(2500ms)
  }

  short = 240 - ledger(tab).cups
  expect 5 < short < 40
  expect remark(tab) == "{short} drops short. Top it up and risk a dribble, or move on?"
  tab.click("Move on")
  wait(200ms)
  points = 100 - 2 * (short - 5)
  expect tab.texts(css(".scorecard li"))[..2] == ["{points} {short} short", "– Cup 2"]
  expect numbers(tab, ".total b") == [points - ledger(tab).cloth]
}

test "a cup that reaches the line gets full marks, and the pot moves on by itself" {
  tab = open_game()
  for _ in 0..2 {
    hold_space(tab, 1700ms)
    wait(2s)
  }

  expect 235 <= ledger(tab).cups <= 245 and remark(tab) == "Right on the line. Lovely."
  wait(2s)
  expect tab.texts(css(".perfect")) == ["100 On the line"]
  expect tab.texts(css(".scorecard [aria-current]")) == ["– Cup 2"]
}

test "a timid press stains the cloth and leaves nothing to serve" {
  tab = open_game()
  hold_space(tab, 600ms)
  wait(3s)
  expect ledger(tab).cups == 0 and ledger(tab).cloth > 5
  expect remark(tab).starts_with("Too timid.") and tab.is_disabled("Move on")
}

test "moving on again and again serves just one cup" {
  tab = open_game()
  hold_space(tab, 1500ms)
  wait(2s)
  for _ in 0..8 {
    tab.press("right")
    wait(400ms)
  }

  expect tab.count(css(".served")) == 1
  expect tab.texts(css(".scorecard [aria-current]")) == ["– Cup 2"]
}

test "a pot that's poured well gets five cups on the line, with a word from the potter at each" {
  set_time_limit(2m)
  tab = open_game()
  var said = List<Text>()
  for (first, second) in [(1500, 1150), (1400, 1100), (1400, 950), (1400, 850), (1200, 1050)] {
    said.push(remark(tab))
    hold_space(tab, Duration.from_ms(first))
    wait(200ms)
    hold_space(tab, Duration.from_ms(second))
    wait(6s)
  }

  expect said[2..] == [
    "The pot's getting lighter. It'll tip faster now.",
    "No more pale band. From here on, you judge it by eye.",
    "Last cup. Steady.",
  ]
  expect tab.texts(css(".scorecard small")) == List.filled(5, "On the line")
  expect numbers(tab, ".spills b") == [73, 0, 0, 0] and numbers(tab, ".sum dd") == [500, -73, 427]

  review = tab.screen()
  tab.press("shift+enter")
  expect tab.screen() == review
  tab.press("enter")
  expect tab.is_visible("Pot 2 of 5")
  expect remark(tab) == "Fresh from the kiln. Let's see how this one pours."
}
