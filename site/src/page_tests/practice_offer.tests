// When a pot's own test offers Practice. practice.tests has the offers in a review.
import test_tabs { css, wait }
import ./helpers {
  Drops, Screen, full_pot, header, hold_button, hold_space, ledger, open_game, open_practice,
  touch_place,
}

with test_tabs

test "Practice goes while the pot tilts and then comes back, and the picture stays put" {
  tab = open_practice()
  tab.click("Back to the test")
  picture = tab.bounding_box(css("#scene"))
  hold_space(tab, 100ms)
  expect not tab.is_visible("Practice") and tab.bounding_box(css("#scene")) == picture
  wait(2s)
  expect tab.is_visible("Practice") and tab.bounding_box(css("#scene")) == picture
}

test "a double tap on the help's button tilts the pot, and Practice comes back" {
  set_time_limit(2m)
  tab = open_game(screen: Screen(360, 640), has_touch: true)
  tab.tap("How to play")
  button = tab.bounding_box("Back to the tea")
  tab.tap("Back to the tea")
  touch_place(tab, button, across: 60.0)
  wait(80ms)
  expect not tab.is_visible("Practice")
  tab.finger_up()
  wait(2s)
  expect ledger(tab) == full_pot and tab.is_visible("Practice")

  tab.tap("Practice")
  tab.tap("Back to the test")
  hold_button(tab, 1850ms)
  wait(3s)
  expect ledger(tab) == Drops { pot: 1692, air: 0, cups: 141, cloth: 17 }
}

// With no tilt before it, the same press gives 141 and 17.
test "a tilt that pours nothing keeps Practice, and can leave part of a drop for the next pour" {
  tab = open_game()
  hold_space(tab, 400ms)
  wait(3s)
  expect ledger(tab) == full_pot and tab.is_visible("Practice")
  hold_space(tab, 1850ms)
  wait(3s)
  expect ledger(tab) == Drops { pot: 1692, air: 0, cups: 140, cloth: 18 }
}

test "Practice is gone once a drop has left the pot" {
  tab = open_game()
  hold_space(tab, 600ms)
  wait(3s)
  expect ledger(tab) == Drops { pot: 1842, air: 0, cups: 0, cloth: 8 }
  expect not tab.is_visible("Practice")
}

test "Space on Practice tilts the pot, the button comes back as it was, and Enter presses it" {
  set_time_limit(2m)
  tab = open_game(
    screen: each(Screen(360, 640), Screen(844, 390), Screen(800, 700)),
    has_touch: true,
  )
  others = css("header, #scene, .remark, .scorecard, .ledger, .buttons button")
  (before, button) = (tab.bounding_boxes(others), tab.bounding_box("Practice"))
  tab.focus("Practice")
  hold_space(tab, 100ms)
  expect not tab.is_visible("Practice") and tab.bounding_boxes(others) == before
  wait(2s)
  expect tab.bounding_box("Practice") == button and tab.bounding_boxes(others) == before
  tab.press("enter")
  expect header(tab) == ["Practice", "Cobalt pot"]
}
