// What has to be in view, in windows of every shape.
import test_tabs { css }
import ./helpers { open_game, play_round }

with test_tabs

test "the page fits a phone either way up, with the button in reach" {
  set_time_limit(2m)
  tab = open_game()
  for (width, height) in [(740, 340), (360, 640)] {
    tab.resize(width, height)
    button = tab.bounding_box("Hold to pour")
    expect button.y + button.height <= F64(height) and not tab.overflows_horizontally(css("html"))
  }

  play_round(tab, 1500ms)
  expect tab.is_visible("On the cloth") and not tab.overflows_horizontally(css("html"))
}
