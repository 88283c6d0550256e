// A review's figures and its reshaping, and the second for which it stays up.
import test_tabs { BrowserTab, css, wait }
import ./helpers {
  Screen, full_pot, hold_space, is_in_review, ledger, numbers, open_game, play_pots,
  play_rough_round, play_round, pour, pour_pot_dry, remark, touch_place, wait_for_review,
}

with test_tabs

fn changes(tab: BrowserTab) -> List<Text> { tab.texts(css(".changes dd")) }

test "gentle pours get the lip pared, and the review's figures add up" {
  set_time_limit(2m)
  tab = open_game()
  for press in [2000ms, 2000ms, 2100ms, 2100ms] { pour(tab, press) }
  hold_space(tab, 2000ms)
  wait(2s)
  spilled = ledger(tab).cloth
  tab.press("right")
  wait(1s)

  expect tab.texts(css(".spills li"))
    == ["{spilled - 5} dribbled", "0 fell short", "5 overshot", "0 ran over"]
  cups = numbers(tab, ".scorecard b").sum()
  expect cups > spilled and numbers(tab, ".sum dd") == [cups, -spilled, cups - spilled]
  expect remark(tab).starts_with("Dribbles are the worst of it.")
  expect changes(tab) == ["9.0 mm → 5.4 mm", "110 mm → 103 mm", "20 mm → 22 mm", "0°"]

  tab.click("Try the Celadon pot")
  expect tab.is_visible("Pot 2 of 5") and numbers(tab, ".total b") == [cups - spilled]
  expect ledger(tab) == full_pot
  expect tab.is_focused("Hold to pour")
}

test "hard pours get the spout bent, and a late tap doesn't skip the review" {
  set_time_limit(2m)
  tab = open_game()
  play_round(tab, 2300ms)
  tab.press("space")
  tab.press("right")
  expect tab.texts(css(".largest span")) == ["overshot"]
  expect remark(tab).starts_with("Overshooting is the worst of it.")
  expect changes(tab) == ["9.0 mm", "110 mm", "20 mm", "0° → 6°"]
}

test "a round that falls short gets the spout pulled out, and one that runs over gets it pinched" {
  set_time_limit(3m)
  tab = open_game()

  // Only a lip that's been pared twice lets go of tea that's slow enough to fall short.
  play_pots(tab, 2, 2s)
  play_round(tab, 2s)
  [dribbled, short, 0, 0] = numbers(tab, ".spills b") else panic("nothing was poured hard")
  expect short > dribbled and tab.texts(css(".largest")) == ["{short} fell short"]
  bars = tab.bounding_boxes(css(".spills i"))
  expect (bars[1].width / bars[0].width).is_near(F64(short) / F64(dribbled), 0.2)

  // A bar is its share of the cloth, in whole percent, of a row that has 0.7rem at each end.
  room = tab.bounding_box(css(".largest")).width - 22.4
  expect bars[1].width.is_near(room * F64(100 * short / (short + dribbled)) / 100.0, 1.0)
  expect remark(tab) == "Falling short is the worst of it. I'll pull the spout out further."
  expect tab.texts(css(".changes dt")) == ["Lip", "Length", "Bore", "Bend"]
  expect changes(tab) == ["3.2 mm", "96 mm → 110 mm", "24 mm → 22 mm", "0°"]
  expect tab.texts(css(".changed dt")) == ["Length", "Bore"]
  tab.press("enter")

  play_round(tab, 3s)
  most = numbers(tab, ".spills b").max() else panic("no spills are listed")
  expect tab.texts(css(".largest")) == ["{most} ran over"]
  expect remark(tab)
    == "Running over is the worst of it. I'll pinch the bore, so that less comes at once."
  expect changes(tab) == ["3.2 mm → 3.6 mm", "110 mm", "22 mm → 19 mm", "0°"]
}

test "a source with no drops has no bar" {
  set_time_limit(2m)
  tab = open_game()
  play_rough_round(tab)
  expect tab.texts(css(".spills li"))
    == ["91 dribbled", "0 fell short", "368 overshot", "153 ran over"]
  expect tab.texts(css(".spills li:has(i) span")) == ["dribbled", "overshot", "ran over"]
}

// Between them, these rounds leave each source but dribbles at 0, and one at just 5 of 487.
test "a source has a bar that can be seen just when it has drops, and its row keeps its height" {
  set_time_limit(3m)
  tab = open_game()
  for press in [1500ms, 2800ms, 2s, 20s] {
    if press == 20s { pour_pot_dry(tab) } else { play_round(tab, press) }
    rows = tab.bounding_boxes(css(".spills li"))
    bars = tab.bounding_boxes(css(".spills i")).filter(bar => bar.width > 0.0)
    expect bars.all(bar => bar.width >= 5.0 and bar.height >= 5.0)
    expect rows.map(row => bars.any(bar => bar.overlaps(row)))
      == numbers(tab, ".spills b").map(drops => drops > 0)
    expect rows.all(row => row.height.is_near(rows[0].height, 0.1))
    wait(1s)
    tab.press("enter")
  }
}

// A review stays up for a second

// Taps each of the game's keys, and each button that has just come up.
fn tap_everything(tab: BrowserTab) {
  buttons = tab.bounding_boxes(css(".review button"))
  for key in ["space", "enter", "right"] { tab.press(key) }
  for button in buttons {
    touch_place(tab, button)
    tab.finger_up()
  }
}

test "no tap leaves a review or the final score at once, and after a second its button does" {
  set_time_limit(3m)
  tab = open_game(screen: Screen(768, 1024))
  for pot in 1..=5 {
    pour_pot_dry(tab)
    for _ in 0..2 {
      tap_everything(tab)
      expect is_in_review(tab) and tab.is_visible("Pot {pot} of 5")
      wait(500ms)
    }

    tab.click(css(".review .primary"))
    expect not is_in_review(tab) and tab.is_visible("Pot {pot % 5 + 1} of 5")
  }
}

test "a tap that was meant for Hold to pour doesn't skip the review" {
  set_time_limit(2m)
  tab = open_game(screen: Screen(768, 1024))
  button = tab.bounding_box("Hold to pour")
  tab.key_down("enter")
  wait_for_review(tab, within: 30s)
  tab.key_up("enter")

  if each("finger", "key") == "key" {
    tab.press("enter")
  } else {
    // On a tablet, the review's button comes up under this end of the other.
    touch_place(tab, button, across: button.width - 20.0)
    tab.finger_up()
  }

  expect tab.is_visible("Pot 1 of 5")
}
