import test_tabs { BrowserTab, css, wait }
import ./helpers {
  Screen, are_in_view, full_pot, hold_space, ledger, numbers, open_game, phones, play_rough_round,
  play_round, pour, pour_pot_dry, remark, touch_place, wait_for_review,
}

with test_tabs

fn changes(tab: BrowserTab) -> List<Text> { tab.texts(css(".changes dd")) }

test "gentle pours get the lip pared, and the review's figures add up" {
  set_time_limit(2m)
  tab = open_game()
  for press in [2000ms, 2000ms, 2100ms, 2100ms] { pour(tab, press) }
  hold_space(tab, 2000ms)
  wait(2s)
  spilled = ledger(tab).cloth
  tab.press("right")
  wait(1s)

  expect tab.texts(css(".spills li"))
    == ["{spilled - 5} dribbled", "0 fell short", "5 overshot", "0 ran over"]
  cups = numbers(tab, ".scorecard b").sum()
  expect cups > spilled and numbers(tab, ".sum dd") == [cups, -spilled, cups - spilled]
  expect remark(tab).starts_with("Dribbles are the worst of it.")
  expect changes(tab) == ["9.0 mm → 5.4 mm", "110 mm → 103 mm", "20 mm → 22 mm", "0°"]

  tab.click("Try the Celadon pot")
  expect tab.is_visible("Pot 2 of 5") and numbers(tab, ".total b") == [cups - spilled]
  expect ledger(tab) == full_pot
  expect tab.is_focused("Hold to pour")
}

test "hard pours get the spout bent, and a late tap doesn't skip the review" {
  set_time_limit(2m)
  tab = open_game()
  play_round(tab, 2300ms)
  tab.press("space")
  tab.press("right")
  expect tab.texts(css(".largest span")) == ["overshot"]
  expect remark(tab).starts_with("Overshooting is the worst of it.")
  expect changes(tab) == ["9.0 mm", "110 mm", "20 mm", "0° → 6°"]
}

test "a round that falls short gets the spout pulled out, and one that runs over gets it pinched" {
  set_time_limit(3m)
  tab = open_game()

  // Only a lip that's been pared twice lets go of tea that's slow enough to fall short.
  for _ in 0..2 {
    play_round(tab, 2s)
    tab.press("enter")
  }

  play_round(tab, 2s)
  [dribbled, short, 0, 0] = numbers(tab, ".spills b") else panic("nothing was poured hard")
  expect short > dribbled and tab.texts(css(".largest")) == ["{short} fell short"]
  bars = tab.bounding_boxes(css(".spills i"))
  expect (bars[1].width / bars[0].width).is_near(F64(short) / F64(dribbled), 0.2)

  // A bar is its share of the cloth, in whole percent, of a row that has 0.7rem at each end.
  room = tab.bounding_box(css(".largest")).width - 22.4
  expect bars[1].width.is_near(room * F64(100 * short / (short + dribbled)) / 100.0, 1.0)
  expect remark(tab) == "Falling short is the worst of it. I'll pull the spout out further."
  expect tab.texts(css(".changes dt")) == ["Lip", "Length", "Bore", "Bend"]
  expect changes(tab) == ["3.2 mm", "96 mm → 110 mm", "24 mm → 22 mm", "0°"]
  expect tab.texts(css(".changed dt")) == ["Length", "Bore"]
  tab.press("enter")

  play_round(tab, 3s)
  most = numbers(tab, ".spills b").max() else panic("no spills are listed")
  expect tab.texts(css(".largest")) == ["{most} ran over"]
  expect remark(tab)
    == "Running over is the worst of it. I'll pinch the bore, so that less comes at once."
  expect changes(tab) == ["3.2 mm → 3.6 mm", "110 mm", "22 mm → 19 mm", "0°"]
}

test "a source with no drops has no bar" {
  set_time_limit(2m)
  tab = open_game()
  play_rough_round(tab)
  expect tab.texts(css(".spills li"))
    == ["91 dribbled", "0 fell short", "368 overshot", "153 ran over"]
  expect tab.texts(css(".spills li:has(i) span")) == ["dribbled", "overshot", "ran over"]
}

// Between them, these rounds leave each source but dribbles at 0, and one at just 5 of 487.
test "a source has a bar that can be seen just when it has drops, and its row keeps its height" {
  set_time_limit(3m)
  tab = open_game()
  for press in [1500ms, 2800ms, 2s, 20s] {
    if press == 20s { pour_pot_dry(tab) } else { play_round(tab, press) }
    rows = tab.bounding_boxes(css(".spills li"))
    bars = tab.bounding_boxes(css(".spills i")).filter(bar => bar.width > 0.0)
    expect bars.all(bar => bar.width >= 5.0 and bar.height >= 5.0)
    expect rows.map(row => bars.any(bar => bar.overlaps(row)))
      == numbers(tab, ".spills b").map(drops => drops > 0)
    expect rows.all(row => row.height.is_near(rows[0].height, 0.1))
    wait(1s)
    tab.press("enter")
  }
}

test "a tap that was meant for Hold to pour doesn't skip the review" {
  set_time_limit(2m)
  tab = open_game(screen: Screen(768, 1024))
  button = tab.bounding_box("Hold to pour")
  tab.key_down("enter")
  wait_for_review(tab, within: 30s)
  tab.key_up("enter")

  if each("finger", "key") == "key" {
    tab.press("enter")
  } else {
    // On a tablet, the review's button comes up under this end of the other.
    touch_place(tab, button, across: button.width - 20.0)
    tab.finger_up()
  }

  expect tab.is_visible("Pot 1 of 5")
}

test "on a phone, the rough round's review opens on the picture, the potter's words and the way on" {
  set_time_limit(2m)
  screen = each(phones)
  tab = open_game(screen: screen, has_touch: true)
  play_rough_round(tab)
  expect remark(tab) == "Overshooting is the worst of it. I'll bend the spout down."
  for target in [css("#scene"), css(".remark"), "Try the Celadon pot", "Practice"] {
    expect screen.shows(tab.bounding_box(target))
  }
}

fn expect_essentials_in_view(tab: BrowserTab, screen: Screen) {
  essentials = css("header, #scene, .remark, .ways-on button, .finale :is(h2, button)")
  expect are_in_view(tab, screen, [essentials])
  expect not tab.overflows_horizontally(css("html"))
}

fn scroll_page(tab: BrowserTab, distance: F64) {
  tab.scroll_by(css("main"), 0.0, distance)
  wait(250ms)
}

// Reads down the review, until each part has been in view.
fn expect_the_rest_in_reach(tab: BrowserTab, screen: Screen) {
  parts = css(".review :is(h2, p:not(:empty), li, dt, dd, canvas, button)")
  boxes = tab.bounding_boxes(parts)
  expect boxes.all(box => boxes.count(other => other.overlaps(box)) == 1)
  expect not tab.overflows_horizontally(css(".review, .review li"))

  var seen = boxes.map(box => screen.shows(box))
  for _ in 0..6 {
    if not seen.has(false) { break }
    scroll_page(tab, F64(screen.height) / 2.0)
    for index, box in tab.bounding_boxes(parts) { seen[index] = seen[index] or screen.shows(box) }
  }

  expect not seen.has(false)
}

test "on a phone, every review opens in view, however the last was left and whatever Space does" {
  set_time_limit(4m)
  screen = each(Screen(667, 375), Screen(360, 640))
  tab = open_game(screen: screen, has_touch: true)
  for pot in 1..=5 {
    expect are_in_view(tab, screen, [css("header"), css("#scene"), "Hold to pour"])
    tab.key_down("space")
    wait_for_review(tab)

    // Space is still down on the odd pots, and is tapped late on the others.
    if pot % 2 == 1 {
      wait(2s)
      tab.key_repeat("space")
      tab.key_up("space")
    } else {
      tab.key_up("space")
      tab.press("space")
    }

    wait(1s)
    expect_essentials_in_view(tab, screen)
    if pot == 5 { expect tab.texts(css(".finale h2")) == ["All five pots: 0"] }
    expect_the_rest_in_reach(tab, screen)
    scroll_page(tab, 2000.0)
    expect screen.shows(tab.bounding_box(css(".review .primary")))
    tab.click(css(".review .primary"))
  }
}

// These are on both sides of each size at which the review's layout changes.
const other_windows: List<Screen> = [
  Screen(360, 520), Screen(480, 320), Screen(568, 320), Screen(640, 360), Screen(640, 561),
  Screen(641, 560), Screen(641, 700), Screen(641, 769), Screen(800, 600), Screen(992, 769),
  Screen(993, 561), Screen(1280, 400), Screen(1280, 800), Screen(1366, 650),
]

test "in any window, a review has the essentials in view, and the rest in reach" {
  set_time_limit(4m)
  tab = open_game(has_touch: each(false, true))
  for pot in 1..=5 {
    pour_pot_dry(tab)
    wait(1s)
    if pot is 1 | 5 {
      for screen in phones + other_windows {
        tab.resize(screen.width, screen.height)
        scroll_page(tab, -2000.0)
        expect_essentials_in_view(tab, screen)
        expect_the_rest_in_reach(tab, screen)
      }

      tab.resize(640, 600)
    }

    tab.press("enter")
  }
}
