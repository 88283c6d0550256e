// The help.
import test_tabs { BrowserTab, css, wait }
import ./helpers { Screen, is_help_open, is_inside, ledger, open_game, phones }

with test_tabs

fn open_help(screen: Screen) -> BrowserTab {
  tab = open_game(screen: screen, has_touch: true)
  tab.click("How to play")
  wait(1s)
  tab
}

fn help_shows(tab: BrowserTab, target: Str) -> Bool {
  is_inside(tab.bounding_box(target), tab.bounding_box(css("dialog")))
}

test "the help gives the rules of scoring, of Practice and of Put it down" {
  tab = open_game()
  tab.click("How to play")
  expect tab.has_text(css("dialog"), "within 5 drops of the line")
  expect tab.has_text(
    css("dialog"),
    "Practice with a pot while it's upright and no tea has left it",
  )
  expect tab.has_text(css("dialog"), "too much to score, Put it down, or D, ends it at once.")
}

test "on a phone on its side, the help opens at its heading and the goal" {
  tab = open_help(Screen(844, 390))
  expect help_shows(tab, css("h2", text: "How to play"))
  expect help_shows(tab, css("p", showing: "Fill each cup exactly to its red line."))
}

test "in any window, the help opens at its top, and all of it can be read" {
  tab = open_help(each(phones + [Screen(360, 400), Screen(568, 320), Screen(1280, 800)]))
  expect help_shows(tab, css("h2")) and help_shows(tab, css("dialog p"))

  tab.scroll_by(css("dialog"), 0.0, 2000.0)
  wait(500ms)
  last = css("dialog li:last-child")
  expect help_shows(tab, last) and help_shows(tab, "Back to the tea")
  expect not tab.bounding_box(last).overlaps(tab.bounding_box("Back to the tea"))
}

test "the help closes in every way, even where it's too long for the window, and nothing pours" {
  tab = open_help(each(Screen(844, 390), Screen(568, 320)))
  match each("tap", "outside", "enter", "space", "escape") {
    "tap" => tab.tap("Back to the tea")
    "outside" => {
      tab.finger_down(css("dialog"), -10.0, 100.0)
      tab.finger_up()
    }
    key => tab.press(key)
  }

  wait(1s)
  expect not is_help_open(tab) and ledger(tab).pot == 1850
}
