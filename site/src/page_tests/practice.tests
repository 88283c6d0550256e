// Practice: its gauge, its tries, and that it leaves the test as it was.
import test_tabs { BrowserTab, becomes_true, css, wait }
import ./helpers {
  Drops, full_pot, header, hold_space, is_in_review, ledger, numbers, open_game, open_practice,
  play_pots, play_rough_round, play_round, pour, pour_try_dry, remark, try_figures, try_place,
}

with test_tabs

// What was dribbled, fell short, overshot and ran over.
fn spills(tab: BrowserTab) -> List<Int> { numbers(tab, ".try li b") }

// The speeds at which the gauge draws its parts, on its scale of 700.
data Drawn { needle: F64, mark: F64, shading_from: F64, shading_to: F64 }

fn drawn(tab: BrowserTab) -> Drawn {
  [scale, shading, mark, needle] =
    tab.bounding_boxes(css(".scale, .scale i")) else panic("the gauge has three parts")
  unit = scale.width / 700.0
  Drawn {
    needle: (needle.x + needle.width / 2.0 - scale.x) / unit,
    mark: (mark.x + mark.width / 2.0 - scale.x) / unit,
    shading_from: (shading.x - scale.x) / unit,
    shading_to: (shading.x + shading.width - scale.x) / unit,
  }
}

test "the gauge says Clinging as the stream begins, and a hard pour goes past its shading" {
  tab = open_practice()
  expect drawn(tab).needle.is_near(0.0, 0.5) and drawn(tab).mark.is_near(170.0, 0.5)
  expect drawn(tab).shading_from.is_near(121.0, 0.5) and not tab.is_visible("Clinging")
  tab.key_down("space")
  wait(1s)
  expect tab.is_visible("Clinging") and 0.0 < drawn(tab).needle < 170.0
  wait(500ms)
  expect not tab.is_visible("Clinging") and 170.0 < drawn(tab).needle < drawn(tab).shading_to
  expect ledger(tab).cloth < 20
  wait(1300ms)
  expect not tab.is_visible("Clinging") and drawn(tab).needle > drawn(tab).shading_to + 50.0
  tab.key_up("space")
  wait(3s)
  expect not tab.is_visible("Clinging") and drawn(tab).needle.is_near(0.0, 0.5)
}

test "a try shows its figures and waits, and R starts it again" {
  set_time_limit(2m)
  tab = open_practice()
  expect header(tab) == ["Practice", "Cobalt pot"] and try_place(tab) == ["Cup 1 of 5"]
  pour(tab, 2800ms)
  expect try_figures(tab) == ["82 short", "0 points", "Net -208"]
  expect tab.texts(css(".try li")) == ["17 dribbled", "0 fell short", "191 overshot", "0 ran over"]
  hold_space(tab, 2s)
  expect ledger(tab) == Drops { pot: 1484, air: 0, cups: 158, cloth: 208 }

  tab.press("r")
  expect ledger(tab) == full_pot and try_figures(tab) == []
  hold_space(tab, 1850ms)
  wait(200ms)
  hold_space(tab, 700ms)
  wait(4s)
  expect try_figures(tab) == ["On the line", "100 points", "Net 83"]
  expect ledger(tab).cups == 243 and spills(tab) == [17, 0, 0, 0]

  tab.press("shift+r")
  pour(tab, 1850ms)
  expect try_figures(tab) == ["99 short", "0 points", "Net -17"]
  expect try_place(tab) == ["Cup 1 of 5", "Best net 83"]
}

test "Next cup keeps a try, Again goes back to this cup, and Start over to the first" {
  set_time_limit(2m)
  tab = open_practice()
  pour(tab, 2100ms)
  tab.click("Next cup")
  pour(tab, 2100ms)
  tab.press("right")
  third_cup = Drops { pot: 1421, air: 0, cups: 344, cloth: 85 }
  expect ledger(tab) == third_cup and try_place(tab) == ["Cup 3 of 5"]

  pour(tab, 1850ms)
  expect try_figures(tab) == ["69 short", "0 points", "Net -16"] and spills(tab) == [16, 0, 0, 0]
  tab.click("Again")
  expect ledger(tab) == third_cup
  pour(tab, 2200ms)
  expect try_figures(tab) == ["On the line", "100 points", "Net 78"]
    and spills(tab) == [15, 0, 7, 0]
  tab.click("Next cup")
  expect ledger(tab) == Drops { pot: 1156, air: 0, cups: 587, cloth: 107 }
  expect tab.is_focused("Hold to pour")

  hold_space(tab, 1500ms)
  tab.click("Start over")
  expect ledger(tab) == full_pot and try_place(tab) == ["Cup 1 of 5", "Best net -40"]
}

test "neither a late press nor a → that's still held skips a try's figures" {
  tab = open_practice(frames_a_second: 10)
  hold_space(tab, 1500ms)
  tab.key_down("right")
  expect becomes_true(3s, () => try_figures(tab) != [])
  wait(700ms)
  expect tab.is_disabled("Next cup")
  tab.key_up("right")
  tab.key_down("right")
  wait(300ms)
  tab.key_repeat("right")
  expect try_place(tab)[0] == "Cup 1 of 5" and tab.is_enabled("Next cup")
  tab.key_up("right")
  tab.press("right")
  expect try_place(tab) == ["Cup 2 of 5"]
}

test "after the fifth cup or with an empty pot, the reason stands in place of Next cup" {
  set_time_limit(2m)
  tab = open_practice()
  for _ in 0..5 {
    pour(tab, 2100ms)
    tab.press("right")
  }

  expect tab.texts(css(".buttons p")) == ["That was the last cup."]
  expect not tab.is_visible("Next cup")
  expect ledger(tab) == Drops { pot: 652, air: 0, cups: 1071, cloth: 127 }

  tab.click("Start over")
  hold_space(tab, 25s)
  expect try_figures(tab) == ["80 over", "0 points", "Net -1,530"]
  expect tab.texts(css(".buttons p")) == ["The pot is empty."] and not tab.is_visible("Next cup")
}

test "a short cup can be topped up in practice, and has no net until it's finished" {
  tab = open_practice()
  hold_space(tab, 1850ms)
  wait(3s)
  expect remark(tab).starts_with("99 drops short.") and try_figures(tab) == []
  tab.press("r")
  expect try_place(tab) == ["Cup 1 of 5"] and tab.is_disabled("Move on")
}

test "going back in mid-pour leaves the test untouched" {
  tab = open_practice()
  tab.key_down("space")
  wait(1500ms)
  expect ledger(tab).air > 0 and tab.is_visible(css(".gauge"))
  tab.click("Back to the test")
  expect tab.is_focused("Hold to pour")
  tab.key_repeat("space")
  wait(4s)
  expect ledger(tab) == full_pot and header(tab) == ["Pot 1 of 5", "Score 0"]
  expect tab.is_visible("Practice") and not tab.is_visible(css(".gauge"))
}

// The game after the rough round, in practice with the next pot.
fn practice_after_rough_round() -> BrowserTab {
  tab = open_game()
  play_rough_round(tab)
  tab.click("Practice")
  tab
}

test "a review offers the new pot, which pours in practice as it then does in the test" {
  set_time_limit(3m)
  tab = practice_after_rough_round()
  expect header(tab) == ["Practice", "Celadon pot"] and ledger(tab) == full_pot
  verdicts: List<Text> = ["36 short", "12 over", "25 over", "37 short", "20 over"]
  for cup, net in [21, 69, 45, 21, 56] {
    pour(tab, 2100ms)
    expect try_figures(tab)[0] == verdicts[cup] and try_figures(tab)[2] == "Net {net}"
    expect tab.is_visible("Next cup") == (cup < 4)
    tab.press("right")
  }

  wait(2s)
  expect try_place(tab)[0] == "Cup 5 of 5" and not is_in_review(tab)
  tab.click("Back to the test")
  expect numbers(tab, ".spills b") == [91, 0, 368, 153] and tab.is_visible("0° → 6°")
  expect header(tab) == ["Pot 1 of 5", "Score 0"]

  // The review waits its second again.
  wait(900ms)
  tab.press("enter")
  expect tab.is_disabled("Practice") and tab.is_disabled("Try the Celadon pot")
  wait(100ms)
  tab.click("Try the Celadon pot")
  expect tab.is_visible("Practice")
  play_round(tab, 2100ms)
  expect tab.texts(css(".scorecard small")) == verdicts
  expect numbers(tab, ".spills b") == [78, 0, 0, 0] and numbers(tab, ".total b") == [212]
}

test "a pot that's poured dry in practice is full after Again, and isn't reshaped" {
  set_time_limit(3m)
  tab = practice_after_rough_round()
  pour_try_dry(tab)
  wait(2s)
  expect try_figures(tab) == ["56 over", "0 points", "Net -1,570"]
  expect spills(tab) == [87, 0, 231, 1252] and not tab.is_visible("Next cup")

  tab.click("Again")
  tab.key_repeat("space")
  wait(2s)
  tab.key_up("space")
  expect ledger(tab) == full_pot
  hold_space(tab, 1s)
  expect ledger(tab).pot < 1850

  tab.click("Back to the test")
  expect remark(tab).ends_with("I'll bend the spout down.")
  expect tab.texts(css(".changes dd")) == ["9.0 mm", "110 mm", "20 mm", "0° → 6°"]
}

test "after the game, any of its pots can be practiced, and the best score stays as it was" {
  set_time_limit(4m)
  tab = open_game()
  play_pots(tab, 5, 2100ms)
  expect tab.texts(css(".tally")) == ["135 + 197 + 219 + 0 + 152"]
  tab.click("Practice with the Celadon pot")

  // A lip of 5.4 mm lets go at 134, and the Cobalt pot's at 170.
  expect drawn(tab).mark.is_near(134.0, 0.5)
  pour(tab, 2100ms)
  expect try_figures(tab) == ["22 short", "66 points", "Net 56"] and spills(tab) == [9, 1, 0, 0]

  for title in ["Cobalt", "Oxblood", "Plum", "Shino"] {
    tab.click("Back to the test")
    expect numbers(tab, ".finale h2 b") == [703] and tab.is_visible("That's your best yet.")
    expect tab.is_disabled("Practice with the {title} pot")
    wait(1s)
    tab.click("Practice with the {title} pot")
    expect header(tab) == ["Practice", "{title} pot"] and try_place(tab) == ["Cup 1 of 5"]
  }

  tab.reload()
  expect header(tab) == ["Pot 1 of 5", "Score 0"] and ledger(tab) == full_pot
  expect tab.stored_keys(:local) == ["best-score"]
  expect tab.stored(:local, "best-score") == some("703")
}

test "R does nothing in the test" {
  tab = open_game()
  tab.key_down("space")
  tab.press("r")
  wait(1s)
  expect ledger(tab).pot < 1850
}
