// No stain's tag hides another, or is cut off.
import test_tabs { BrowserTab, css, wait }
import ../picture/camera
import ../rules/cloth { Spill }
import ../rules/game { Game }
import ../rules/vector { Vector }
import ../words
import ./helpers {
  Screen, hold_space, open_game, phones, play_rough_round, pour, pour_five_pots_dry,
}
import ./pixels { has_color }

with test_tabs

// The part of a row of pixels that has one kind's color.
data Run { source: Spill, from: Int, to: Int }

fn runs_at(tab: BrowserTab, y: F64, width: Int) -> List<Run> {
  var runs = List<Run>()
  for x in 0..width {
    color = tab.color_at(css("#scene"), F64(x), y)
    source =
      Spill.all.first_where(kind => has_color(color, words.name_of(kind).color)) else continue
    if runs.last() is some(last) and last.to == x and last.source == source {
      runs[runs.size - 1].to += 1
    } else {
      runs.push(Run { source, from: x, to: x + 1 })
    }
  }

  runs
}

// Counts each kind's tags, and checks that they're whole and apart. This reads each line just above
// its words, where a pill's round ends take 3 pixels from each side.
fn count_tags(tab: BrowserTab, screen: Screen) -> List<Int> {
  tab.resize(screen.width, screen.height)
  wait(500ms)
  box = tab.bounding_box(css("#scene"))
  shot = camera.overview(Game().round, Vector(box.width, box.height.round()))
  var tags = List<Run>()
  for line in 0..4 {
    y = shot.to_pixels(Vector(0.0, 44.0)).y + 4.0 + 25.0 * F64(line)
    if y + 19.0 > box.height { break }
    runs = runs_at(tab, y, screen.width)
    expect runs.all(run => 3 <= run.from and run.to <= screen.width - 3)
    for index in 1..runs.size { expect runs[index].from - runs[index - 1].to >= 8 }
    tags.append(runs)
  }

  Spill.all.map(source => tags.count(tag => tag.source == source))
}

test "the rough round's nine tags are whole and apart" {
  set_time_limit(2m)
  tab = open_game(has_touch: true)
  play_rough_round(tab)
  for screen in phones { expect count_tags(tab, screen) == [5, 0, 2, 2] }
}

test "a review that's come back to shows its own stains at once" {
  set_time_limit(2m)
  tab = open_game(has_touch: true)
  play_rough_round(tab)
  tab.click("Practice")
  pour(tab, 2100ms)
  tab.click("Back to the test")
  expect count_tags(tab, Screen(360, 640)) == [5, 0, 2, 2]
}

// On the laptop, the tags have words too.
test "a dry pot's four tags are whole and apart" {
  set_time_limit(3m)
  tab = open_game(has_touch: true)
  pour_five_pots_dry(tab)
  for screen in phones + [Screen(1366, 650)] { expect count_tags(tab, screen) == [1, 1, 1, 1] }
}

// A tag is 22 pixels high, and the rough round's second overshoot is the only one in this picture.
test "on a phone, the tag 177 shows whole on the second line while the third cup is poured" {
  set_time_limit(2m)
  tab = open_game(screen: each(Screen(360, 640), Screen(667, 375)), has_touch: true)
  for _ in 0..2 { pour(tab, 2800ms) }
  hold_space(tab, 1850ms)
  wait(4s)

  box = tab.bounding_box(css("#scene"))
  shot = camera.close_up(Game().round, Vector(box.width, box.height))
  x = shot.to_pixels(Vector(-210.0, 0.0)).x
  column = List.filled_by(60, up => tab.color_at(css("#scene"), x, box.height - 1.0 - F64(up)))
  is_blue = column.map(color => has_color(color, words.name_of(:overshoot).color))
  bottom = is_blue.find(true) else panic("the tag isn't there")
  expect bottom > 0 and is_blue[bottom + 20]
}
