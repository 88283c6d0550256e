// The cups, which are drawn in section so that the tea shows against the line.
import browser
import ../rules/cup { Cup, foot_height }
import ../rules/vector { Vector }
import ./paint {
  Pen, fill_box, fill_oval, fill_shape, layer, outline, pale_tea_color, stroke, stroke_line,
  tea_color,
}

const china = "#fffdf7"
const china_shade = "#c5ccd2"
const line_color = "#b3202c"

pub fn draw_inside(pen: Pen, cup: Cup) {
  fill_oval(pen, Vector(cup.x + 6.0, 2.0), cup.style.mouth, 7.0, "rgb(60 45 25 / 0.2)")
  draw_handle(pen, cup)
  shade = pen.create_linear_gradient(cup.x - cup.style.mouth, 0, cup.x + cup.style.mouth, 0)
  shade.add_color_stop(0, "#c9d3d6")
  shade.add_color_stop(0.55, "#f1f3ee")
  shade.add_color_stop(1, "#dde3e1")
  outline(pen, profile(cup, cup.rim_y(), 0.0))
  pen.fill_style = shade
  pen.fill()
}

// This goes over the stream, so that falling tea disappears into what's there.
pub fn draw_front(pen: Pen, cup: Cup) {
  if cup.drops > 0 { draw_tea(pen, cup) }
  foot = cup.style.base - 2.0
  fill_box(pen, Vector(cup.x - foot, -foot_height), Vector(2.0 * foot, 11.0), 3.0, "#34598f")
  wall = profile(cup, cup.rim_y(), 2.5)
  stroke_line(pen, wall, 6.5, china_shade)
  stroke_line(pen, wall, 4.5, china)
  for end in [wall[0], wall[wall.size - 1]] { fill_oval(pen, end, 3.4, 3.4, "#34598f") }
  draw_line(pen, cup)
}

// The inside of the cup below a height, from the left round to the right.
fn profile(cup: Cup, top: F64, outset: F64) -> List<Vector> {
  side = List.filled_by(13, step => {
    y = top + (-foot_height - top) * F64(step) / 12.0
    Vector(cup.half_width_at(y) + outset, y + outset * F64(step) / 12.0)
  })

  side.map(point => Vector(cup.x - point.x, point.y))
    + side.reversed().map(point => Vector(cup.x + point.x, point.y))
}

fn draw_handle(pen: Pen, cup: Cup) {
  if cup.style is :bowl | :beaker { return }
  (top, bottom) = (cup.rim_y() + 12.0, cup.rim_y() + cup.style.height * 0.72)
  (top_x, bottom_x) = (cup.x + cup.half_width_at(top), cup.x + cup.half_width_at(bottom))
  pen.begin_path()
  pen.move_to(top_x + 3.0, top)
  pen.bezier_curve_to(top_x + 36.0, top - 12.0, top_x + 36.0, bottom - 8.0, bottom_x + 3.0, bottom)
  stroke(pen, 7.5, china_shade)
  stroke(pen, 5.5, china)
}

fn draw_tea(pen: Pen, cup: Cup) {
  surface = cup.surface_y()
  depth = pen.create_linear_gradient(0, surface, 0, surface + 70.0)
  depth.add_color_stop(0, tea_color)
  depth.add_color_stop(1, "#96481a")
  outline(pen, profile(cup, surface, 0.0))
  pen.fill_style = depth
  pen.fill()
}

fn draw_line(pen: Pen, cup: Cup) {
  y = cup.level_y(cup.line)
  reach = cup.half_width_at(y)
  layer(pen, () => {
    pen.set_line_dash([6.0, 4.5])
    stroke_line(pen, [Vector(cup.x - reach, y), Vector(cup.x + reach, y)], 1.6, line_color)
  })

  for side in [-1.0, 1.0] {
    (edge, point) = (cup.x + side * reach, cup.x + side * (reach - 8.0))
    fill_shape(pen, [Vector(edge, y - 4.0), Vector(point, y), Vector(edge, y + 4.0)], line_color)
  }
}

// A pale band, up to where the tea that's on its way would come.
pub fn draw_forecast(pen: Pen, cup: Cup, drops: Int) {
  if drops > cup.drops {
    fill_shape(pen, profile(cup, cup.level_y(drops), 0.0), "#f7d9a6")
  }
}

pub fn draw_steam(pen: Pen, cup: Cup, seconds: F64) {
  warmth = min(F64(cup.drops) / F64(cup.line), 1.0)
  if warmth == 0.0 { return }
  fade = pen.create_linear_gradient(0, cup.rim_y(), 0, cup.rim_y() - 90.0)
  fade.add_color_stop(0, "rgb(255 255 255 / 0)")
  fade.add_color_stop(0.3, "rgb(255 255 255 / {(0.16 * warmth).to_fixed(3)})")
  fade.add_color_stop(1, "rgb(255 255 255 / 0)")
  pen.stroke_style = fade
  pen.line_width = 6
  for offset in [-20.0, 0.0, 20.0] {
    outline(pen, List.filled_by(16, step => {
      rise = 6.0 * F64(step)
      sway = (rise / 15.0 - 1.6 * seconds + offset + cup.x).sin() * (2.0 + rise / 11.0)
      Vector(cup.x + offset + sway, cup.rim_y() - rise)
    }))

    pen.stroke()
  }
}
