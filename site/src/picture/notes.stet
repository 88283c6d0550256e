// Words that are pinned to things in the scene. These are drawn in pixels.
import browser
import ../rules/cloth { Cloth, Spill }
import ../rules/cup { Cup }
import ../rules/lineup { cup_spacing }
import ../rules/round { Round }
import ../rules/score { is_on_the_line }
import ../rules/vector { Vector }
import ../words
import ./camera { Camera }
import ./paint { Pen, label }

pub fn draw(pen: Pen, shot: Camera, round: Round) {
  for tag in tags(round.tea.cloth) { draw_tag(pen, shot, tag) }
  if round.stage is :admiring(_) | :moving(_) { draw_verdict(pen, shot, round.cup()) }
  if round.stage == :over and has_room_for_words(shot) {
    for cup in round.served() { draw_verdict(pen, shot, cup) }
  }
}

fn has_room_for_words(shot: Camera) -> Bool { shot.zoom > 0.75 }

fn draw_verdict(pen: Pen, shot: Camera, cup: Cup) {
  at = shot.to_pixels(Vector(cup.x, cup.rim_y())) - Vector(0.0, 22.0)
  label(pen, words.verdict(cup), at, if is_on_the_line(cup) { "#ffcf70" } else { "#f6efdf" })
}

// One kind of spill at one cup.
data Tag { source: Spill, x: F64, drops: Int }

// A tag hangs about where its kind of spill lands. The places are fixed, so tags keep apart.
table offset_from_cup(source: Spill) -> F64 {
  :dribble   => -140.0
  :shortfall => -70.0
  :overshoot => 70.0
  :overflow  => 0.0
}

fn tags(cloth: Cloth) -> List<Tag> {
  var found = Map<(Int, Spill), Tag>()
  for stain in cloth.stains {
    (source, offset) = (stain.source, offset_from_cup(stain.source))
    cup = ((F64(stain.x) - offset) / cup_spacing).round().to_int_clamped()
    x = F64(cup) * cup_spacing + offset
    found.get_or_insert((cup, source), Tag { source, x, drops: 0 }).drops += stain.drops
  }

  found.values()
}

// Kinds that land side by side take different lines, so their tags don't cover each other.
fn draw_tag(pen: Pen, shot: Camera, tag: Tag) {
  name = words.name_of(tag.source)
  line = if tag.source is :dribble | :overflow { 0.0 } else { 1.0 }
  at = shot.to_pixels(Vector(tag.x, 44.0)) + Vector(0.0, 12.0 + 25.0 * line)
  text = if has_room_for_words(shot) { "{tag.drops} {name.text}" } else { "{tag.drops}" }
  label(pen, text, at, name.color)
}
