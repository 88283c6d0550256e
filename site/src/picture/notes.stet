// Words that are pinned to things in the scene. These are drawn in pixels.
import browser
import ../rules/cup { Cup }
import ../rules/score { is_on_the_line }
import ../rules/vector { Vector }
import ../words
import ./camera { Camera }
import ./paint { Pen, label }

pub fn draw_verdict(pen: Pen, shot: Camera, cup: Cup) {
  at = shot.to_pixels(Vector(cup.x, cup.rim_y())) - Vector(0.0, 22.0)
  label(pen, words.verdict(cup), at, if is_on_the_line(cup) { "#ffcf70" } else { "#f6efdf" })
}
