// Each finished pot shows whole on the rack, with its score.
import test_tabs { BrowserTab, css, wait }
import ../picture/camera
import ../rules/game { Game }
import ../rules/vector { Vector }
import ./helpers { open_game, phones, play_rough_round, pour, pour_five_pots_dry }
import ./pixels { has_color }

with test_tabs

// Looks down through the middle of each pot. The wall is darker than any pot or score, and a score
// of 0 is a pill that's 22 high, or at least 12 beside its digit.
fn expect_whole_pots(tab: BrowserTab, count: Int) {
  box = tab.bounding_box(css("#scene"))
  shot = camera.overview(Game().round, Vector(box.width, box.height))
  for pot in 0..count {
    middle = shot.to_pixels(Vector(280.0 * F64(pot), 0.0)).x
    top = tab.color_at(css("#scene"), middle, 0.0)
    expect max(top.r, max(top.g, top.b)) < 150
    beside = List.filled_by(130, y => tab.color_at(css("#scene"), middle - 8.0, F64(y)))
    expect beside.count(color => has_color(color, "#f6efdf")) >= 12
  }
}

test "on every phone, the rough round's pot shows whole on the rack, with its score" {
  set_time_limit(2m)
  tab = open_game(has_touch: true)
  play_rough_round(tab)
  for screen in phones {
    tab.resize(screen.width, screen.height)
    wait(500ms)
    expect_whole_pots(tab, 1)
  }
}

test "on every phone, five dry pots show whole on the rack, with their scores" {
  set_time_limit(3m)
  tab = open_game(has_touch: true)
  pour_five_pots_dry(tab)
  for screen in phones {
    tab.resize(screen.width, screen.height)
    wait(500ms)
    expect_whole_pots(tab, 5)
  }
}

test "pots that were put down show whole on the rack too, with their scores" {
  set_time_limit(3m)
  tab = open_game(has_touch: true)
  for _ in 0..5 {
    pour(tab, 6s)
    tab.press("d")
    wait(1s)
    tab.press("enter")
  }

  expect tab.texts(css(".tally")) == ["0 + 0 + 0 + 0 + 0"]
  tab.resize(360, 640)
  wait(500ms)
  expect_whole_pots(tab, 5)
}
