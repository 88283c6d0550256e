import ../rules/cloth { Cloth }
import ../rules/game { Game }
import ../rules/helpers { Player, every_spout, pour, ticks_in }
import ./camera
import ./helpers as shots { Height, Width, review_shot, shows }

test "a tag adds up one kind of spill at one cup" {
  var cloth = Cloth()
  for x in [-180, -180, -180, -140, 120] { cloth.soak_up(x, :dribble) }
  for x in [120, 150] { cloth.soak_up(x, :overshoot) }
  expect tags(cloth) == [
    Tag { source: :dribble, x: -140.0, drops: 4 },
    Tag { source: :dribble, x: 140.0, drops: 1 },
    Tag { source: :overshoot, x: 70.0, drops: 2 },
  ]
}

test "a shortfall is tagged before its cup, and an overflow under it" {
  var cloth = Cloth()
  for x in [190, 230] { cloth.soak_up(x, :shortfall) }
  for x in [221, 339] { cloth.soak_up(x, :overflow) }
  expect tags(cloth) == [
    Tag { source: :shortfall, x: 210.0, drops: 2 },
    Tag { source: :overflow, x: 280.0, drops: 2 },
  ]
}

// A little wider than in DejaVu Sans Bold, which is the widest of the usual fonts.
fn wide(text: Str) -> F64 {
  16.0 + text.bytes.sum(byte => if byte.is_digit() { 9.1 } else { 7.6 })
}

fn drops_on(pill: Pill) -> Int {
  pill.text.cut(' ').0.to_int() else panic("a tag has a number")
}

fn are_apart(a: Pill, b: Pill) -> Bool {
  (a.center.x - b.center.x).abs() > (a.width + b.width) / 2.0
    or (a.center.y - b.center.y).abs() > 22.0
}

// Each tag is drawn once, whole and apart from the rest, within `reach` pixels of its place.
fn expect_legible(all: [Tag], shot: Camera, reach: F64) {
  pills = hang(all, shot, Game().round, wide)
  for index, pill in pills {
    expect shows(shot, pill.center, Vector(pill.width, 22.0))
    expect pills[..index].all(other => are_apart(pill, other))
  }

  for source in Spill.all {
    wanted = all.filter(tag => tag.source == source).sorted_by(tag => tag.x.to_int_clamped())
    drawn =
      pills.filter(pill => pill.source == source).sorted_by(pill => pill.center.x.to_int_clamped())
    expect drawn.map(drops_on) == wanted.map(tag => tag.drops)
    for index, pill in drawn {
      expect (pill.center.x - shot.to_pixels(Vector(wanted[index].x, 0.0)).x).abs() <= reach
    }
  }
}

// A tag for each kind at each cup, with as many digits as are asked for while the pot's 1,850 drops
// last.
fn crowd(digits: [Int]) -> List<Tag> {
  var all = List<Tag>(), left = 1850
  for index, count in digits {
    (source, drops) = (Spill.all[index % 4], [0, 1, 10, 100, 1000][count])
    x = cup_spacing * F64(index / 4) + offset_from_cup(source)
    if 0 < drops <= left {
      all.push(Tag { source, x, drops })
      left -= drops
    }
  }

  all
}

// Tags with words are wider, so a crowd of them spreads further.
fn expect_crowd_legible(all: [Tag], shot: Camera) {
  expect_legible(all, shot, if has_room_for_words(shot) { 100.0 } else { 60.0 })
}

type Digits = Int where 0 <= it <= 4

test "whatever the counts, a review's tags are whole, apart and near their places" (
  digits: [Digits; 20],
  width: Width,
  height: Height,
) {
  expect_crowd_legible(crowd(digits.map(count => Int(count))), review_shot(width, height))
}

test "so are the widest tags that a pot can fill, at every width" {
  at_a_cup = each([3, 2, 2, 3], [2, 3, 3, 2])
  var digits = List.filled_by(20, index => at_a_cup[index % 4])
  if each(false, true) { digits = [4, 4, 4, 4] + digits[4..] }
  for width in 360..=1400 {
    for height in [176, 240, 340] {
      expect_crowd_legible(crowd(digits), review_shot(width, height))
    }
  }
}

test "on a phone, the tags of a real round stay within a few pixels of their places" {
  set_time_limit(2m)
  for spout in every_spout() {
    for speed in [120, 400] {
      all = tags(Player { speed }.play(spout).tea.cloth)
      for (width, height) in [(360, 240), (390, 240), (667, 231), (844, 246)] {
        expect_legible(all, review_shot(width, height), 8.0)
      }
    }
  }
}

// What the tags say on the smallest phone, for each kind in turn.
fn said(game: Game) -> List<List<Text>> {
  shot = review_shot(360, 240)
  pills = hang(tags(game.round.tea.cloth), shot, game.round, wide)
  Spill.all.map(source => pills.filter(pill => pill.source == source).map(pill => pill.text))
}

test "the rough round's tags have its numbers" {
  var game = Game()
  for _ in 0..5 { pour(edit game, ticks_in(2800ms)) }
  expect said(game) == [["17", "15", "13", "14", "32"], [], ["191", "177"], ["113", "40"]]
}

test "so have the fifth dry pot's" {
  var game = Game()
  while not game.is_over() {
    game.next_pot()
    game.tick(true)
  }

  expect said(game) == [["104"], ["5"], ["296"], ["1145"]]
}

test "while pouring, the tags keep to two lines, and those of far cups stay out of the picture" {
  round = Game().round
  shot = camera.close_up(round, Vector(360.0, 330.0))
  pills = hang(crowd(List.filled(20, 2)), shot, round, wide)
  expect pills.filter(pill => pill.center.x < 360.0).size == 5
  expect pills.all(pill => shows(shot, Vector(180.0, pill.center.y), Vector(0.0, 0.0)))
  for index, pill in pills { expect pills[..index].all(other => are_apart(pill, other)) }
}

test "while pouring, both lines of tags end above the bottom of a picture of any size" (
  width: Width,
  height: Height,
) {
  shot = camera.close_up(Game().round, Vector(F64(width), F64(height)))
  all = [
    Tag { source: :dribble, x: -140.0, drops: 17 },
    Tag { source: :overshoot, x: 70.0, drops: 191 },
  ]
  pills = hang(all, shot, Game().round, wide)
  expect pills.size == 2 and pills.all(pill => pill.center.y + 11.0 <= F64(height))
}
