// The spout on the potter's bench, as it changes from its old shape to its new one.
import browser
import ../rules/lineup { Glaze }
import ../rules/outline { Outline }
import ../rules/vector { Vector }
import ./paint { Pen, fit, layer, stroke }
import ./teapot

// How much of the outline shows around the tip.
const size = Vector { x: 120.0, y: 80.0 }

pub fn draw(pen: Pen, before: Outline, after: Outline, glaze: Glaze, progress: F64) {
  pixels = fit(pen)
  zoom = min(pixels.x / size.x, pixels.y / size.y)
  if zoom == 0.0 { return }

  shape = between(before, after, progress)
  middle = before.tip().toward(after.tip(), 0.5) + Vector(-16.0, 8.0)
  pen.clear_rect(0, 0, pixels.x, pixels.y)
  layer(pen, () => {
    pen.translate(pixels.x / 2.0, pixels.y / 2.0)
    pen.scale(zoom, zoom)
    pen.translate(-middle.x, -middle.y)
    teapot.draw_whole(pen, shape, glaze)
    teapot.draw_cutaway(pen, shape)
    teapot.trace_spout(pen, before)
    pen.set_line_dash([2.0, 3.0])
    stroke(pen, 1.1, "#ffcf70")
  })
}

fn between(before: Outline, after: Outline, share: F64) -> Outline {
  Outline {
    floor: blend(before.floor, after.floor, share),
    roof: blend(before.roof, after.roof, share),
    lip: blend(before.lip, after.lip, share),
    underside: blend(before.underside, after.underside, share),
    aim: before.aim.toward(after.aim, share),
  }
}

fn blend(from: [Vector], to: [Vector], share: F64) -> List<Vector> {
  List.filled_by(from.size, index => from[index].toward(to[index], share))
}
