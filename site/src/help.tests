import test_tabs { BrowserTab, css, wait }
import ./helpers { Screen, is_inside }

with test_tabs

fn open_help(screen: Screen) -> BrowserTab {
  tab = screen.open_game()
  tab.click("How to play")
  wait(1s)
  tab
}

fn help_shows(tab: BrowserTab, target: Str) -> Bool {
  is_inside(tab.bounding_box(target), tab.bounding_box(css("dialog")))
}

test "on a phone on its side, the help opens at its heading and the goal" {
  tab = open_help(Screen(844, 390))
  expect help_shows(tab, css("h2", text: "How to play"))
  expect help_shows(tab, css("p", showing: "Fill each cup exactly to its red line."))
}
