// The pots that have been tested, each with the spout that it had and the points that it earned.
import browser
import ../rules/game { Game, pot_count }
import ../rules/lineup { Glaze, cup_spacing }
import ../rules/outline { Outline }
import ../rules/vector { Vector }
import ./camera { Camera, points_room, small_zoom }
import ./paint { Pen, fill_box, label, layer }
import ./teapot

const plank_y = -178.0
const pot_scale = 0.52

fn center_of(index: Int) -> Vector {
  Vector(cup_spacing * F64(index), plank_y - 104.0 * pot_scale)
}

pub fn draw(pen: Pen, game: Game) {
  claim before teapot.draw_whole(_, shape, glaze) {
    game.finished().get(Int(glaze)) is some(round) and identical(shape, Outline(round.pot.spout))
  }

  width = cup_spacing * F64(pot_count)
  fill_box(pen, Vector(-cup_spacing / 2.0, plank_y), Vector(width, 14.0), 4.0, "#a9743f")
  fill_box(pen, Vector(-cup_spacing / 2.0, plank_y + 10.0), Vector(width, 5.0), 2.0, "#7b502a")
  for index, round in game.finished() {
    layer(pen, () => {
      pen.translate(center_of(index).x, center_of(index).y)
      pen.scale(pot_scale, pot_scale)
      teapot.draw_whole(pen, round.pot.outline, Glaze.all[index])
    })
  }
}

// The pen should be in pixels.
pub fn draw_points(pen: Pen, shot: Camera, game: Game) {
  for index, round in game.finished() {
    label(pen, "{round.points()}", points_at(shot, index), "#f6efdf")
  }
}

// A small picture has the points above the pots, so as not to hide them.
fn points_at(shot: Camera, index: Int) -> Vector {
  rise = if shot.zoom < small_zoom { points_room / 2.0 + 72.0 * shot.zoom } else { 0.0 }
  shot.to_pixels(center_of(index)) - Vector(0.0, rise)
}
