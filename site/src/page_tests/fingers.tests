// A button does the same for a finger, wherever the other fingers are.
import test_tabs { BrowserTab, css, wait }
import ./helpers {
  Drops, Screen, full_pot, hold_space, is_help_open, ledger, numbers, open_game, pour, touch_place,
}

with test_tabs

fn hold_picture(tab: BrowserTab) { tab.finger_down(css("#scene"), 100.0, 100.0) }

fn touch(tab: BrowserTab, button: Str) { touch_place(tab, tab.bounding_box(button), finger: 2) }

fn tap(tab: BrowserTab, button: Str) {
  touch(tab, button)
  tab.finger_up(finger: 2)
}

test "a second finger puts the pot down as it lifts, and goes on to a pot that stays upright" {
  set_time_limit(2m)
  tab = open_game(screen: Screen(360, 640), has_touch: true)
  hold_picture(tab)
  wait(7400ms)
  touch(tab, "Put it down")
  wait(100ms)
  tab.finger_up(finger: 2)
  expect numbers(tab, ".spills b") == [12, 0, 539, 445]

  wait(2s)
  tap(tab, "Try the Celadon pot")
  wait(3s)
  expect tab.is_visible("Pot 2 of 5") and ledger(tab) == full_pot
}

test "a thumb that overlaps the pour by 20 ms moves on, unless it slides off the button" {
  slides_off = each(false, true)
  tab = open_game(screen: Screen(667, 375), has_touch: true)
  hold_picture(tab)
  wait(1830ms)
  touch(tab, "Move on")
  wait(20ms)
  tab.finger_up()
  if slides_off { tab.finger_move("Move on", 20.0, -30.0, finger: 2) }
  wait(50ms)
  tab.finger_up(finger: 2)
  wait(4s)
  expect ledger(tab) == Drops { pot: 1692, air: 0, cups: 141, cloth: 17 }
  expect tab.texts(css(".served small")) == if slides_off { [] } else { ["99 short"] }
  expect tab.texts(css("[aria-current] small")) == [if slides_off { "Cup 1" } else { "Cup 2" }]
}

test "a second finger takes any way back in mid-pour, and the first pours no more" {
  button = each("Again", "Start over", "Back to the test")
  tab = open_game(screen: Screen(360, 640), has_touch: true)
  tab.tap("Practice")
  hold_picture(tab)
  wait(2300ms)
  tap(tab, button)
  expect ledger(tab) == full_pot
  wait(2s)
  expect ledger(tab) == full_pot and tab.is_visible("Pot 1 of 5") == (button == "Back to the test")
}

test "one tap of a second finger turns the sound off, and leaves it off" {
  tab = open_game(screen: Screen(360, 640), has_touch: true)
  hold_picture(tab)
  tap(tab, "Turn the sound off")
  wait(1s)
  tab.finger_up()
  wait(1s)
  expect tab.is_visible("Turn the sound on")
}

// What the first finger is doing while the second touches a button. Once one has drifted, the
// browser takes it for a scroll.
type Other = away | resting | drifted | on_picture | lifts_first | lands_later

fn touch_beside(tab: BrowserTab, other: Other, button: Str, meanwhile: fn()) {
  perch = css(match other {
    _ if is_help_open(tab) => "dialog h2"
    :on_picture => "#scene"
    else => "h1"
  })

  if other is not :away | :lands_later { tab.finger_down(perch, 10.0, 10.0) }
  if other == :drifted { tab.finger_move(perch, 50.0, 10.0) }
  touch(tab, button)
  if other == :lands_later { tab.finger_down(perch, 10.0, 10.0) }
  if other == :lifts_first { tab.finger_up() }
  meanwhile()
  tab.finger_up(finger: 2)
  if other is not :away | :lifts_first { tab.finger_up() }
}

type Step = press(Text) | pour(Duration) | wait

// A whole game, which presses every button, and some while they're disabled.
fn tour() -> List<Step> {
  var steps: List<Step> = [
    :press("Turn the sound off"), :press("Turn the sound on"), :press("How to play"),
    :press("Back to the tea"), :press("Move on"), :press("Practice"), :pour(1500ms),
    :press("Move on"), :wait, :wait, :press("Next cup"), :pour(1s), :press("Again"),
    :press("Start over"), :press("Back to the test"), :pour(1500ms), :press("Move on"), :wait,
  ]

  for title in ["Celadon", "Oxblood", "Plum", "Shino"] {
    steps.extend([:pour(7s), :press("Put it down"), :press("Try the {title} pot"), :wait])
    if title == "Celadon" {
      steps.extend([:press("Practice"), :press("Back to the test"), :wait])
    }

    steps.push(:press("Try the {title} pot"))
  }

  steps.extend([:pour(7s), :press("Put it down"), :press("Play again"), :wait])
  for title in ["Cobalt", "Celadon", "Oxblood", "Plum", "Shino"] {
    steps.extend([:press("Practice with the {title} pot"), :press("Back to the test"), :wait])
  }

  steps + [:press("Play again")]
}

// What the page shows after each step of the tour.
fn screens_on_tour(press: fn(BrowserTab, Str, Int)) -> List<Text> {
  tab = open_game(screen: Screen(1000, 600), has_touch: true)
  var screens = List<Text>()
  for index, step in tour() {
    match step {
      :press(button) => press(tab, button, index)
      :pour(time) => hold_space(tab, time)
      :wait => wait(1s)
    }

    screens.push(tab.screen())
  }

  tab.store(:local, "best-score", none)
  tab.close()
  screens
}

test "every button does for a finger what it does for the mouse, whatever another finger does" {
  set_time_limit(6m)
  clicked = screens_on_tour((tab, button, _) => if tab.is_enabled(button) { tab.click(button) })

  // A button that's added later has to join the tour.
  for screen in clicked {
    for rest in screen.split('[').list()[1..] {
      button = rest.cut(']').0.replace(", disabled", "")
      expect button == "Hold to pour" or tour().has(:press(button))
    }
  }

  // First the finger is alone, and then the other one does each of the rest in turn.
  for others in [Other.all[..1], Other.all[1..]] {
    tapped = screens_on_tour((tab, button, index) => {
      touch_beside(tab, others[index % others.size], button, () => {})
    })

    for index, step in tour() { expect (step, tapped[index]) == (step, clicked[index]) }
  }
}

test "Hold to pour pours the same, whatever another finger does" {
  set_time_limit(2m)
  tab = open_game(screen: Screen(360, 640), has_touch: true)
  touch_beside(tab, each(Other.all), "Hold to pour", () => wait(1850ms))
  wait(3s)
  expect ledger(tab) == Drops { pot: 1692, air: 0, cups: 141, cloth: 17 }
}

type Slide = nowhere | along | off | off_and_back

test "a finger presses a button just when it stays on it until it lifts, whatever another does" {
  set_time_limit(4m)
  (other, slide) = (each(Other.all), each(Slide.all))
  tab = open_game(screen: Screen(360, 640), has_touch: true)
  tab.tap("Practice")
  button = "Back to the test"
  touch_beside(tab, other, button, () => {
    if slide == :along { tab.finger_move(button, 70.0, 25.0, finger: 2) }
    if slide is :off | :off_and_back { tab.finger_move(button, 20.0, -30.0, finger: 2) }
    if slide == :off_and_back { tab.finger_move(button, 20.0, 20.0, finger: 2) }
    wait(1s)
    expect tab.is_visible(button)
  })

  expect tab.is_visible("Pot 1 of 5") == (slide is :nowhere | :along)
}

test "a finger that scrolls a review by its button, or that's interrupted, presses nothing" {
  set_time_limit(2m)
  tab = open_game(screen: Screen(360, 640), has_touch: true)
  hold_space(tab, 6s)
  tab.tap("Put it down")
  wait(1s)
  button = "Try the Celadon pot"
  touch(tab, button)
  tab.cancel_touch()
  tab.finger_down(button, 20.0, 42.0)
  tab.finger_move(button, 20.0, 6.0)
  tab.finger_up()
  expect tab.bounding_box(css("main")).y < 0.0 and tab.is_visible("Pot 1 of 5")
  tab.tap(button)
  expect tab.is_visible("Pot 2 of 5")
}

test "a tap leaves no ring round the focus, and a key brings it back" {
  tab = open_game(screen: Screen(360, 640), has_touch: true)
  ringed = css("main:not(.by-finger) :focus-visible")
  tab.tap("Practice")
  expect tab.is_focused("Hold to pour") and tab.count(ringed) == 0
  tab.press("shift+tab")
  expect tab.count(ringed) == 1
}
