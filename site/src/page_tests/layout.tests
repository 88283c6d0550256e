// What has to be in view, in windows of every shape. The help, Put it down and the Practice button
// are tried with their own rules.
import test_tabs { BrowserTab, css, wait }
import ./helpers {
  Screen, are_in_view, hold_button, open_game, phones, play_rough_round, play_round, pour_pot_dry,
  pour_try_dry, remark, try_figures, try_place, wait_for_review,
}

with test_tabs

test "the page fits a phone either way up, with the button in reach" {
  set_time_limit(2m)
  tab = open_game()
  for (width, height) in [(740, 340), (360, 640)] {
    tab.resize(width, height)
    button = tab.bounding_box("Hold to pour")
    expect button.y + button.height <= F64(height) and not tab.overflows_horizontally(css("html"))
  }

  play_round(tab, 1500ms)
  expect tab.is_visible("On the cloth") and not tab.overflows_horizontally(css("html"))
}

// Practice

fn expect_practice_in_view(tab: BrowserTab, screen: Screen) {
  parts = css("header, #scene, .gauge, .try :is(p, li), .ledger, .practice-panel button")
  expect are_in_view(tab, screen, [parts])
  expect not tab.overflows_horizontally(
    css("html, .gauge p, .try p, .try ul, .practice-panel button")
  )
}

test "on a phone, a finger can play three tries, with everything in view and a picture that stays put" {
  set_time_limit(2m)
  screen = each(Screen(360, 640), Screen(667, 375))
  tab = open_game(screen: screen, has_touch: true)
  expect are_in_view(tab, screen, ["Practice", "Hold to pour", css(".remark")])
  tab.tap("Practice")
  picture = tab.bounding_box(css("#scene"))
  expect picture.width > 300.0 and picture.height > 260.0
  hold_button(tab, 2800ms)
  expect_practice_in_view(tab, screen)
  tab.tap("Move on")
  wait(4s)
  expect try_figures(tab) == ["82 short", "0 points", "Net -208"] and tab.is_enabled("Next cup")
  expect_practice_in_view(tab, screen)
  expect tab.bounding_box(css("#scene")) == picture

  tab.tap("Again")
  hold_button(tab, 1850ms)
  wait(200ms)
  hold_button(tab, 700ms)
  wait(4s)
  expect try_figures(tab) == ["On the line", "100 points", "Net 83"]
  expect_practice_in_view(tab, screen)

  tab.tap("Again")
  hold_button(tab, 1850ms)
  tab.tap("Move on")
  wait(4s)
  expect try_figures(tab)[2] == "Net -17" and try_place(tab)[1] == "Best net 83"
}

test "the longest figures, a dry pot's, are in view on every phone, and in larger windows" {
  set_time_limit(3m)
  tab = open_game(has_touch: each(false, true))
  play_rough_round(tab)
  tab.click("Practice")
  pour_try_dry(tab)
  for screen in phones + [Screen(641, 560), Screen(992, 600), Screen(993, 561), Screen(1280, 800)] {
    tab.resize(screen.width, screen.height)
    wait(250ms)
    expect_practice_in_view(tab, screen)
  }
}

// A review

test "on a phone, the rough round's review opens on the picture, the potter's words and the way on" {
  set_time_limit(2m)
  screen = each(phones)
  tab = open_game(screen: screen, has_touch: true)
  play_rough_round(tab)
  expect remark(tab) == "Overshooting is the worst of it. I'll bend the spout down."
  for target in [css("#scene"), css(".remark"), "Try the Celadon pot", "Practice"] {
    expect screen.shows(tab.bounding_box(target))
  }
}

fn expect_essentials_in_view(tab: BrowserTab, screen: Screen) {
  essentials = css("header, #scene, .remark, .next-pot-buttons button, .finale :is(h2, button)")
  expect are_in_view(tab, screen, [essentials])
  expect not tab.overflows_horizontally(css("html"))
}

fn scroll_page(tab: BrowserTab, distance: F64) {
  tab.scroll_by(css("main"), 0.0, distance)
  wait(250ms)
}

// Reads down the review, until each part has been in view.
fn expect_the_rest_in_reach(tab: BrowserTab, screen: Screen) {
  parts = css(".review :is(h2, p:not(:empty), li, dt, dd, canvas, button)")
  boxes = tab.bounding_boxes(parts)
  expect boxes.all(box => boxes.count(other => other.overlaps(box)) == 1)
  expect not tab.overflows_horizontally(css(".review, .review li"))

  var seen = boxes.map(box => screen.shows(box))
  for _ in 0..6 {
    if not seen.has(false) { break }
    scroll_page(tab, F64(screen.height) / 2.0)
    for index, box in tab.bounding_boxes(parts) { seen[index] = seen[index] or screen.shows(box) }
  }

  expect not seen.has(false)
}

test "on a phone, every review opens in view, however the last was left and whatever Space does" {
  set_time_limit(4m)
  screen = each(Screen(667, 375), Screen(360, 640))
  tab = open_game(screen: screen, has_touch: true)
  for pot in 1..=5 {
    expect are_in_view(tab, screen, [css("header"), css("#scene"), "Hold to pour"])
    tab.key_down("space")
    wait_for_review(tab)

    // Space is still down on the odd pots, and is tapped late on the others.
    if pot % 2 == 1 {
      wait(2s)
      tab.key_repeat("space")
      tab.key_up("space")
    } else {
      tab.key_up("space")
      tab.press("space")
    }

    wait(1s)
    expect_essentials_in_view(tab, screen)
    if pot == 5 { expect tab.texts(css(".finale h2")) == ["All five pots: 0"] }
    expect_the_rest_in_reach(tab, screen)
    scroll_page(tab, 2000.0)
    expect screen.shows(tab.bounding_box(css(".review .primary")))
    tab.click(css(".review .primary"))
  }
}

// These are on both sides of each size at which the review's layout changes.
const other_windows: List<Screen> = [
  Screen(360, 520), Screen(480, 320), Screen(568, 320), Screen(640, 360), Screen(640, 561),
  Screen(641, 560), Screen(641, 700), Screen(641, 769), Screen(800, 600), Screen(992, 769),
  Screen(993, 561), Screen(1280, 400), Screen(1280, 800), Screen(1366, 650),
]

test "in any window, a review has the essentials in view, and the rest in reach" {
  set_time_limit(4m)
  tab = open_game(has_touch: each(false, true))
  for pot in 1..=5 {
    pour_pot_dry(tab)
    wait(1s)
    if pot is 1 | 5 {
      for screen in phones + other_windows {
        tab.resize(screen.width, screen.height)
        scroll_page(tab, -2000.0)
        expect_essentials_in_view(tab, screen)
        expect_the_rest_in_reach(tab, screen)
      }

      tab.resize(640, 600)
    }

    tab.press("enter")
  }
}
