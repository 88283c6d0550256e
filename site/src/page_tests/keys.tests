// Where Space and Enter don't pour: on a button, and in a review.
import test_tabs { BrowserTab, css, wait }
import ./helpers {
  full_pot, hold_space, is_help_open, ledger, open_game, open_practice, play_round, pour,
  try_figures,
}

with test_tabs

// The page takes Space for pouring, which mustn't cost a button its keys where nothing can pour.
test "either key presses a button wherever it can't pour" {
  set_time_limit(2m)
  key = each("space", "enter")
  tab = open_game()
  tab.click("How to play")
  tab.press_in("Back to the tea", key)
  wait(1s)
  expect not is_help_open(tab) and ledger(tab).pot == 1850

  play_round(tab, 2s)
  tab.press_in("How to play", key)
  expect is_help_open(tab)
  tab.press_in("Back to the tea", key)
  expect not is_help_open(tab)
  tab.press_in("Turn the sound off", key)
  expect tab.is_visible("Turn the sound on")
  tab.press_in("Try the Celadon pot", key)
  expect tab.is_visible("Pot 2 of 5")
}

test "while the potter waits, either key presses a button, but a late one presses none" {
  key = each("space", "enter")
  tab = open_practice()
  tab.click("Turn the sound off")
  pour(tab, 1500ms)
  tab.press(key)
  expect tab.is_visible("Turn the sound on") and try_figures(tab) != []
  tab.press_in("Again", key)
  wait(1s)
  expect ledger(tab) == full_pot and tab.is_focused("Hold to pour")
}

fn scrolled(tab: BrowserTab) -> F64 { -tab.bounding_box(css("main")).y }

test "after a click on the picture, a late Space doesn't scroll a review, and Enter goes on" {
  set_time_limit(2m)
  tab = open_game()
  hold_space(tab, 9s)
  tab.press("d")
  tab.click(css("#scene"))
  tab.press("space")
  wait(2s)
  expect scrolled(tab) == 0.0
  tab.press("enter")
  expect tab.is_visible("Pot 2 of 5")
}

type Click = mouse | finger | mouse_still_down

// What a review opens on, apart from its buttons.
const scenery: List<Text> = ["h1", ".standing", "#scene", ".remark", "#bench", ".changes"]

fn click_scenery(tab: BrowserTab, part: Str, click: Click) {
  match click {
    :mouse => tab.click(css(part))
    :finger => tab.tap(css(part))
    :mouse_still_down => {
      tab.hover(css(part))
      tab.pointer_down()
    }
  }
}

test "whatever is clicked that isn't a button, a review's Space and Enter do as they did" {
  set_time_limit(6m)
  (part, click) = (each(scenery), each(Click.all))
  tab = open_game()
  tab.key_down("space")
  wait(6s)
  tab.press("d")
  click_scenery(tab, part, click)

  // Space doesn't scroll while it's held from the pour, or in the first second. Then it does.
  tab.key_repeat("space")
  tab.key_up("space")
  for key in ["space", "enter"] { tab.press(key) }
  wait(1s)
  expect scrolled(tab) == 0.0 and tab.is_visible("Pot 1 of 5")
  tab.press("space")
  wait(500ms)
  expect scrolled(tab) > 0.0
  tab.press("enter")
  expect tab.is_visible("Pot 2 of 5")
}

test "in a review, a button keeps Space and Enter through a click on anything else" {
  set_time_limit(4m)
  tab = open_game()
  hold_space(tab, 6s)
  tab.press("d")
  wait(1s)
  tab.focus("Turn the sound off")
  for part in scenery {
    for click in [Click.mouse, Click.finger] {
      click_scenery(tab, part, click)
      tab.press("space")
      expect tab.is_visible("Turn the sound on")
      tab.press("enter")
      expect tab.is_visible("Turn the sound off")
    }
  }

  expect scrolled(tab) == 0.0 and tab.is_visible("Pot 1 of 5")
}
