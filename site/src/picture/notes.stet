// Words that are pinned to things in the scene. These are drawn in pixels.
import browser
import ../rules/cloth { Cloth, Spill }
import ../rules/cup { Cup }
import ../rules/lineup { cup_spacing }
import ../rules/round { Round }
import ../rules/score { is_on_the_line }
import ../rules/vector { Vector }
import ../words
import ./camera { Camera, tag_line_height }
import ./paint { Pen, label, label_height, label_width }
import ./spacing { Span }

pub fn draw(pen: Pen, shot: Camera, round: Round) {
  for pill in hang(tags(round.tea.cloth), shot, round, text => label_width(pen, text)) {
    label(pen, pill.text, pill.center, words.name_of(pill.source).color)
  }

  if round.stage is :admiring(_) | :moving(_) { draw_verdict(pen, shot, round.cup()) }
  if round.stage == :over and has_room_for_words(shot) {
    for cup in round.served() { draw_verdict(pen, shot, cup) }
  }
}

fn has_room_for_words(shot: Camera) -> Bool { shot.zoom > 0.75 }

fn draw_verdict(pen: Pen, shot: Camera, cup: Cup) {
  at = shot.to_pixels(Vector(cup.x, cup.rim_y())) - Vector(0.0, label_height)
  label(pen, words.verdict(cup), at, if is_on_the_line(cup) { "#ffcf70" } else { "#f6efdf" })
}

// One kind of spill at one cup.
data Tag { source: Spill, x: F64, drops: Int }

// A tag hangs about where its kind of spill lands.
table offset_from_cup(source: Spill) -> F64 {
  :dribble   => -140.0
  :shortfall => -70.0
  :overshoot => 70.0
  :overflow  => 0.0
}

fn tags(cloth: Cloth) -> List<Tag> {
  // Each kind's tags add up to its figure in the review.
  claim every kind: Spill {
    result.sum(tag => if tag.source == kind { tag.drops } else { 0 }) == cloth.soaked_by(kind)
  }

  var found = Map<(Int, Spill), Tag>()
  for index, stain in cloth.stains {
    invariant every kind: Spill {
      found.values().sum(tag => if tag.source == kind { tag.drops } else { 0 })
        == cloth.stains[..index].sum(seen => if seen.source == kind { Int(seen.drops) } else { 0 })
    }

    invariant every place, tag in found { tag.source == place.1 }

    (source, offset) = (stain.source, offset_from_cup(stain.source))
    cup = ((F64(stain.x) - offset) / cup_spacing).round().to_int_clamped()
    x = F64(cup) * cup_spacing + offset
    found.get_or_insert((cup, source), Tag { source, x, drops: 0 }).drops += stain.drops
  }

  found.values()
}

// A tag as it's drawn, in pixels.
data Pill { source: Spill, text: Text, center: Vector, width: F64 }

// Kinds that land side by side take different lines. With four lines, each kind has its own.
fn lines_of(all: [Tag], shot: Camera) -> List<List<Tag>> {
  kinds: List<List<Spill>> = if shot.tag_lines == 4 {
    [[:dribble], [:overflow], [:overshoot], [:shortfall]]
  } else {
    [[:dribble, :overflow], [:shortfall, :overshoot]]
  }

  lines = kinds.map(shared => all.filter(tag => shared.has(tag.source)).sorted_by(tag => tag.x))
  if shot.tag_lines == 4 { lines.filter(line => not line.is_empty()) } else { lines }
}

// Tags slide apart along their lines, and leave out their words if some line has no room for them.
fn hang(all: [Tag], shot: Camera, round: Round, width_of: fn(Str) -> F64) -> List<Pill> {
  lines = lines_of(all, shot)
  (left, right) = edges(shot, round)
  has_words = has_room_for_words(shot) and lines.all(line => {
    spacing.fit_between(line.map(tag => span_of(pill_for(tag, shot, true, width_of))), left, right)
  })

  var hung = List<Pill>()
  for number, line in lines {
    pills = line.map(tag => pill_for(tag, shot, has_words, width_of))
    starts = spacing.spread(pills.map(span_of), left, right)
    for index, pill in pills {
      shift = Vector(F64(starts[index] - span_of(pill).left), tag_line_height * F64(number))
      hung.push(Pill { ..pill, center: pill.center + shift })
    }
  }

  hung
}

// Tags stay between these, which in a review are the picture's edges. In a close view they take in
// the whole row, so that the tags of the other cups aren't drawn in.
fn edges(shot: Camera, round: Round) -> (Int, Int) {
  (first, last) = camera.row_ends(round)
  left = min(shot.to_pixels(Vector(first, 0.0)).x, 0.0)
  right = max(shot.to_pixels(Vector(last, 0.0)).x, shot.pixels.x)
  (left.round().to_int_clamped(), right.round().to_int_clamped())
}

// Where a tag would hang if it were the only one.
fn pill_for(tag: Tag, shot: Camera, has_words: Bool, width_of: fn(Str) -> F64) -> Pill {
  text = if has_words { "{tag.drops} {words.name_of(tag.source).text}" } else { "{tag.drops}" }
  Pill { source: tag.source, text, center: shot.tag_center(tag.x), width: width_of(text) }
}

// The pixels that a pill touches, and one more on each side.
fn span_of(pill: Pill) -> Span {
  left = (pill.center.x - pill.width / 2.0).floor().to_int_clamped() - 1
  right = (pill.center.x + pill.width / 2.0).ceil().to_int_clamped() + 1
  Span { left, width: right - left }
}
