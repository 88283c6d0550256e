// Putting down a pot that's past saving.
import test_tabs { BoundingBox, BrowserTab, becomes_true, css, wait }
import ./helpers {
  Screen, are_in_view, full_pot, hold_button, hold_space, ledger, numbers, open_game, phones,
  play_pots, pour, remark,
}

with test_tabs

const past_saving = "This one's past saving."

fn after_pours(presses: [Duration]) -> BrowserTab {
  tab = open_game()
  for press in presses { pour(tab, press) }
  tab
}

fn offers_put_down(tab: BrowserTab) -> Bool {
  has_button = tab.is_visible("Put it down")
  expect has_button == (remark(tab) == past_saving)
  has_button
}

fn cups(tab: BrowserTab) -> List<Text> { tab.texts(css(".scorecard .served")) }

// What was dribbled, fell short, overshot and ran over.
fn spills(tab: BrowserTab) -> List<Int> { numbers(tab, ".spills b") }

fn expect_d_to_do_nothing(tab: BrowserTab) {
  before = tab.screen()
  tab.press("d")
  expect tab.screen() == before
}

test "after two bad cups the pot can be put down, and the next one starts afresh" {
  set_time_limit(2m)
  tab = after_pours([2800ms])
  expect ledger(tab).cloth == 208 and not offers_put_down(tab)
  expect_d_to_do_nothing(tab)
  pour(tab, 2800ms)
  expect ledger(tab).cloth == 400 and offers_put_down(tab)

  tab.click("Put it down")
  expect cups(tab) == ["0 82 short", "78 16 short", "0 Empty", "0 Empty", "0 Empty"]
  expect spills(tab) == [32, 0, 368, 0] and numbers(tab, ".sum dd") == [78, -400, 0]
  expect tab.is_visible("0° → 6°") and not offers_put_down(tab)
  wait(1s)
  expect_d_to_do_nothing(tab)
  tab.click("Try the Celadon pot")
  expect ledger(tab) == full_pot and not offers_put_down(tab)
}

test "D puts it down too, and a cup that was being poured gets its verdict and points" {
  set_time_limit(2m)
  tab = after_pours([2800ms, 2800ms])
  hold_space(tab, 1850ms)
  wait(4s)
  expect offers_put_down(tab)
  tab.press(each("d", "shift+d"))
  expect cups(tab)[2..] == ["14 48 short", "0 Empty", "0 Empty"]
  expect spills(tab) == [45, 0, 368, 0] and numbers(tab, ".sum dd") == [92, -413, 0]
}

test "it's offered when the cloth just equals what could be earned, and not a drop sooner" {
  set_time_limit(2m)
  level = after_pours([2850ms, 2700ms])
  expect numbers(level, ".served b") == [0, 84] and ledger(level).cloth == 384
  expect offers_put_down(level)
  level.close()

  one_under = after_pours([2900ms, 2675ms])
  expect numbers(one_under, ".served b") == [0, 88] and ledger(one_under).cloth == 387
  expect not offers_put_down(one_under)
  expect_d_to_do_nothing(one_under)
}

test "the potter goes by the stains of a pot that's put down, and its review waits a second" {
  set_time_limit(2m)
  tab = after_pours([9s])
  expect tab.texts(css(".scorecard [aria-current]")) == ["– Cup 2"]
  tab.click("Put it down")
  expect tab.texts(css(".scorecard small")) == ["80 over", "Empty", "Empty", "Empty", "Empty"]
  expect spills(tab) == [18, 0, 539, 751] and tab.is_visible("20 mm → 17 mm")

  wait(900ms)
  tab.press("enter")
  expect tab.is_visible("Pot 1 of 5") and tab.is_disabled("Practice")
  wait(100ms)
  tab.click("Practice")
  expect tab.texts(css(".standing p")) == ["Practice", "Celadon pot"]
}

test "the offer can be ignored, and the pot then pours as it always did" {
  set_time_limit(2m)
  tab = after_pours([2800ms])
  for _ in 0..3 {
    pour(tab, 2800ms)
    expect offers_put_down(tab)
  }

  pour(tab, 2800ms)
  expect spills(tab) == [91, 0, 368, 153]
}

test "practice doesn't offer it" {
  set_time_limit(2m)
  tab = open_game()
  tab.click("Practice")
  hold_space(tab, 9s)
  expect ledger(tab).cloth > 500 and not offers_put_down(tab)
  tab.press("right")
  wait(4s)
  expect not offers_put_down(tab)
  expect_d_to_do_nothing(tab)
}

test "putting down the last pot ends the game, with its total and all five pots to practice with" {
  set_time_limit(4m)
  tab = open_game()
  play_pots(tab, 4, 2100ms)
  pour(tab, 5s)
  expect cups(tab) == ["62 24 over"] and ledger(tab).cloth == 793
  tab.click("Put it down")
  expect tab.texts(css(".tally")) == ["135 + 197 + 219 + 0 + 0"]
  expect numbers(tab, ".finale h2 b") == [551] and tab.is_visible("That's your best yet.")
  expect tab.stored(:local, "best-score") == some("551")
  for title in ["Cobalt", "Celadon", "Oxblood", "Plum", "Shino"] {
    wait(1s)
    tab.click("Practice with the {title} pot")
    expect tab.texts(css(".standing p")) == ["Practice", "{title} pot"]
    tab.click("Back to the test")
  }
}

test "in mid-pour, the review opens at once with the air's tea landed, and its figures stay" {
  set_time_limit(2m)
  tab = open_game()
  tab.key_down("d")
  tab.key_down("space")
  expect becomes_true(10s, () => offers_put_down(tab))

  // A D that's still held from before doesn't press it, and nor does the browser's own shortcut.
  tab.key_repeat("d")
  tab.key_up("d")
  tab.press("ctrl+d")
  before = ledger(tab)
  expect before.air > 0

  tab.press("d")
  short = tab.texts(css(".scorecard small"))[0].cut(' ').0.to_int() else panic("it has no verdict")
  expect 240 - short + spills(tab).sum() == before.cups + before.cloth + before.air
  review = tab.texts(css(".result, .spills, .reshaping .remark, .changes"))
  wait(3s)
  expect tab.texts(css(".result, .spills, .reshaping .remark, .changes")) == review
}

// All that has to stay where it is when the button appears.
const fixtures = "header, #scene, .scorecard, .ledger, .buttons button"

fn places(tab: BrowserTab) -> List<BoundingBox> { tab.bounding_boxes(css(fixtures)) }

fn expect_put_down_in_view(tab: BrowserTab, screen: Screen) {
  expect offers_put_down(tab)
  expect are_in_view(tab, screen, [css(fixtures), css(".remark"), "Put it down"])
  expect not tab.overflows_horizontally(css("html, .potter, .potter button"))
}

test "on a phone, a finger can put a pot down, and the button moves nothing when it appears" {
  set_time_limit(2m)
  screen = each(Screen(360, 640), Screen(667, 375))
  tab = open_game(screen: screen, has_touch: true)
  before = places(tab)
  for is_lost in [false, true] {
    hold_button(tab, 2800ms)
    tab.tap("Move on")
    wait(4s)
    expect offers_put_down(tab) == is_lost and places(tab) == before
  }

  expect_put_down_in_view(tab, screen)
  tab.tap("Put it down")
  expect cups(tab) == ["0 82 short", "78 16 short", "0 Empty", "0 Empty", "0 Empty"]
  expect spills(tab) == [32, 0, 368, 0] and tab.is_visible("0° → 6°")
  wait(1s)
  tab.tap("Try the Celadon pot")
  expect ledger(tab).pot == 1850 and not offers_put_down(tab)
}

// These are on both sides of each size at which the controls' layout changes.
const other_windows: List<Screen> = [
  Screen(568, 320), Screen(640, 600), Screen(641, 600), Screen(832, 600), Screen(833, 600),
  Screen(992, 600), Screen(993, 600), Screen(1280, 480), Screen(1280, 481), Screen(1280, 800),
]

// Here the potter's longest remark gives way to the offer.
test "in any window, the button is in view, off the picture, and moves nothing" {
  set_time_limit(3m)
  tab = open_game(has_touch: each(false, true))
  screens = phones + other_windows
  var before = List<List<BoundingBox>>()
  for screen in screens {
    tab.resize(screen.width, screen.height)
    before.push(places(tab))
  }

  tab.resize(640, 600)
  pour(tab, 9s)
  for index, screen in screens {
    tab.resize(screen.width, screen.height)
    expect_put_down_in_view(tab, screen)
    expect places(tab) == before[index]
  }
}
