// Words that are pinned to things in the scene. These are drawn in pixels.
import browser
import ../rules/cloth { Cloth, Spill }
import ../rules/cup { Cup }
import ../rules/lineup { cup_spacing }
import ../rules/round { Round }
import ../rules/score { is_on_the_line }
import ../rules/vector { Vector }
import ../words
import ./camera { Camera }
import ./paint { Pen, label, label_width }

pub fn draw(pen: Pen, shot: Camera, round: Round) {
  for pill in hang(tags(round.tea.cloth), shot, text => label_width(pen, text)) {
    label(pen, pill.text, pill.center, words.name_of(pill.source).color)
  }

  if round.stage is :admiring(_) | :moving(_) { draw_verdict(pen, shot, round.cup()) }
  if round.stage == :over and has_room_for_words(shot) {
    for cup in round.served() { draw_verdict(pen, shot, cup) }
  }
}

fn has_room_for_words(shot: Camera) -> Bool { shot.zoom > 0.75 }

fn draw_verdict(pen: Pen, shot: Camera, cup: Cup) {
  at = shot.to_pixels(Vector(cup.x, cup.rim_y())) - Vector(0.0, 22.0)
  label(pen, words.verdict(cup), at, if is_on_the_line(cup) { "#ffcf70" } else { "#f6efdf" })
}

// One kind of spill at one cup.
data Tag { source: Spill, x: F64, drops: Int }

// A tag hangs about where its kind of spill lands. The places are fixed, so tags keep apart.
table offset_from_cup(source: Spill) -> F64 {
  :dribble   => -140.0
  :shortfall => -70.0
  :overshoot => 70.0
  :overflow  => 0.0
}

fn tags(cloth: Cloth) -> List<Tag> {
  // Each kind's tags add up to its figure in the review.
  claim every kind: Spill {
    result.sum(tag => if tag.source == kind { tag.drops } else { 0 }) == cloth.soaked_by(kind)
  }

  var found = Map<(Int, Spill), Tag>()
  for index, stain in cloth.stains {
    invariant every kind: Spill {
      found.values().sum(tag => if tag.source == kind { tag.drops } else { 0 })
        == cloth.stains[..index].sum(seen => if seen.source == kind { Int(seen.drops) } else { 0 })
    }

    invariant every place, tag in found { tag.source == place.1 }

    (source, offset) = (stain.source, offset_from_cup(stain.source))
    cup = ((F64(stain.x) - offset) / cup_spacing).round().to_int_clamped()
    x = F64(cup) * cup_spacing + offset
    found.get_or_insert((cup, source), Tag { source, x, drops: 0 }).drops += stain.drops
  }

  found.values()
}

// A tag as it's drawn, in pixels.
data Pill { source: Spill, text: Text, center: Vector, width: F64 }

// Kinds that land side by side take different lines, so their tags don't cover each other.
fn hang(all: [Tag], shot: Camera, width_of: fn(Str) -> F64) -> List<Pill> {
  all.map(tag => {
    name = words.name_of(tag.source)
    line = if tag.source is :dribble | :overflow { 0.0 } else { 1.0 }
    center = shot.to_pixels(Vector(tag.x, 44.0)) + Vector(0.0, 12.0 + 25.0 * line)
    text = if has_room_for_words(shot) { "{tag.drops} {name.text}" } else { "{tag.drops}" }
    Pill { source: tag.source, text, center, width: width_of(text) }
  })
}
