// The tablecloth, which is seen from a little above, and hangs down in front.
import browser
import math { tau }
import ../rules/cloth { Stain }
import ../rules/vector { Vector }
import ./camera { Camera }
import ./paint { Pen, fill, scatter, stroke, stroke_line }

const back_edge = -24.0
const front_edge = 34.0
const fold_width = 110.0

pub fn draw(pen: Pen, camera: Camera) {
  (left, size) = (camera.corner.x, camera.size())
  bottom = camera.corner.y + size.y
  top = pen.create_linear_gradient(0, back_edge, 0, front_edge)
  top.add_color_stop(0, "#ddd5c2")
  top.add_color_stop(1, "#fbf7ec")
  pen.fill_style = top
  pen.fill_rect(left, back_edge, size.x, front_edge - back_edge)
  pen.fill_style = "#e9e1cf"
  pen.fill_rect(left, front_edge, size.x, bottom - front_edge)

  pen.fill_style = "#9db3cc"
  for (y, height) in [(7.0, 1.5), (11.0, 4.0), (17.5, 1.5)] {
    pen.fill_rect(left, front_edge + y, size.x, height)
  }

  first_fold = (left / fold_width).floor().to_int_clamped() - 1
  last_fold = ((left + size.x) / fold_width).ceil().to_int_clamped()
  for fold in first_fold..=last_fold {
    draw_fold(pen, (F64(fold) + 0.5 * scatter(fold)) * fold_width, bottom)
  }
}

fn draw_fold(pen: Pen, x: F64, bottom: F64) {
  shade = pen.create_linear_gradient(x - 30.0, 0, x + 30.0, 0)
  shade.add_color_stop(0, "rgb(110 90 60 / 0)")
  shade.add_color_stop(0.6, "rgb(110 90 60 / 0.1)")
  shade.add_color_stop(1, "rgb(110 90 60 / 0)")
  pen.fill_style = shade
  pen.fill_rect(x - 30.0, front_edge, 60, bottom - front_edge)
}

// A stain's area grows with its drops. A large one reaches the edge, and runs down the front.
pub fn draw_stain(pen: Pen, stain: Stain) {
  radius = 3.0 + 5.0 * F64(stain.drops).sqrt()
  center = Vector(F64(stain.x), 5.0)
  depth = min(radius * 0.42, 27.0)
  pen.begin_path()
  for step in 0..36 {
    angle = tau * F64(step) / 36.0
    ragged = 1.0 + 0.07 * (3.0 * angle + center.x).sin() + 0.05 * (7.0 * angle - center.x).sin()
    pen.line_to(center.x + radius * ragged * angle.cos(), center.y + depth * ragged * angle.sin())
  }

  pen.close_path()
  fill(pen, "rgb(190 115 40 / 0.5)")
  stroke(pen, 1.0, "rgb(135 72 22 / 0.45)")

  for run in 0..min(stain.drops / 30, 6) {
    x = center.x + (scatter(stain.x + run) - 0.5) * min(radius, 60.0)
    length = min(F64(stain.drops - 30 * (run + 1)), 30.0 + 40.0 * scatter(stain.x - run))
    stroke_line(
      pen,
      [Vector(x, center.y + 0.8 * depth), Vector(x, front_edge + length)],
      7.0,
      "rgb(175 102 35 / 0.4)",
    )
  }
}
