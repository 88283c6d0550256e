// A teapot, cut away to show the tea inside. Everything here is in the outline's coordinates.
import browser
import math { tau }
import ../rules/lineup { Glaze }
import ../rules/outline { Outline, bowl_radius }
import ../rules/pot { Pot, surface_depth }
import ../rules/vector { Vector, heading }
import ./paint { Pen, fill, fill_box, fill_oval, layer, lines, oval }
import ./paint { pale_tea_color, stroke, stroke_line, tea_color }

data Colors { light: Text, dark: Text, trim: Text }

table colors_of(glaze: Glaze) -> Colors {
  :cobalt  => Colors { light: "#6b9be6", dark: "#2c55a6", trim: "#f3f0e4" }
  :celadon => Colors { light: "#c4e6cd", dark: "#6aa88b", trim: "#2f6350" }
  :oxblood => Colors { light: "#e26a5c", dark: "#9c2a2c", trim: "#fbe3c4" }
  :plum    => Colors { light: "#b98bce", dark: "#6c4190", trim: "#f7dc8f" }
  :shino   => Colors { light: "#fff8ec", dark: "#d8b99a", trim: "#b5522c" }
}

const bare_clay = "#ecd9bb"
const inside = "#43302a"
const middle = Vector {}

// Draws the pot where the potter is holding it.
pub fn draw_pouring(pen: Pen, pot: Pot, glaze: Glaze, drops: Int) {
  claim before trace_spout(_, shape) { identical(shape, Outline(pot.spout)) }
  claim before draw_cutaway(_, shape) { identical(shape, Outline(pot.spout)) }
  claim trace_spout called

  layer(pen, () => {
    center = pot.place(middle)
    pen.translate(center.x, center.y)
    pen.rotate(pot.tilt)
    draw_whole(pen, pot.outline, glaze)
    draw_cutaway(pen, pot.outline)
    if drops > 0 { draw_tea(pen, pot, drops) }
  })
}

pub fn draw_whole(pen: Pen, shape: Outline, glaze: Glaze) {
  colors = colors_of(glaze)
  shine = pen.create_radial_gradient(-30, -70, 10, 10, -30, 210)
  shine.add_color_stop(0, colors.light)
  shine.add_color_stop(0.7, colors.dark)

  pen.begin_path()
  pen.move_to(-84, -50)
  pen.bezier_curve_to(-190, -104, -200, 48, -90, 50)
  pen.line_width = 17
  pen.stroke_style = shine
  pen.stroke()

  fill_box(pen, Vector(-54.0, 86.0), Vector(108.0, 18.0), 5.0, bare_clay)
  draw_lid(pen, colors)
  trace_spout(pen, shape)
  pen.fill_style = shine
  pen.fill()
  stroke(pen, 1.0, colors.light)
  oval(pen, middle, 112.0, 98.0)
  pen.fill()
  draw_dots(pen, colors.trim)
}

// The outside of the spout: along its back, across the opening, round the lip and underneath.
pub fn trace_spout(pen: Pen, shape: Outline) {
  claim lines(points: shape.lip) called and lines(points: shape.underside) called

  pen.begin_path()
  last = shape.roof.size - 1
  for index, point in shape.roof {
    direction = shape.roof[min(index + 1, last)] - shape.roof[max(index - 1, 0)]
    lines(pen, [point + direction.normal() * (12.0 - 7.0 * F64(index) / F64(last))])
  }

  lines(pen, shape.lip)
  lines(pen, shape.underside)
  pen.close_path()
}

fn draw_lid(pen: Pen, colors: Colors) {
  fill_oval(pen, Vector(0.0, -124.0), 12.0, 11.0, colors.trim)
  fill_oval(pen, Vector(0.0, -96.0), 46.0, 21.0, colors.light)
  fill_box(pen, Vector(-56.0, -101.0), Vector(112.0, 20.0), 5.0, colors.dark)
}

// A ring of dots in slip, which leaves a gap for the spout.
fn draw_dots(pen: Pen, color: Str) {
  for dot in 4..28 {
    direction = heading(tau * F64(dot) / 28.0)
    size = 2.0 + 1.4 * direction.x.abs()
    fill_oval(pen, Vector(direction.x * 99.0, direction.y * 91.0), size, size, color)
  }
}

pub fn draw_cutaway(pen: Pen, shape: Outline) {
  oval(pen, middle, bowl_radius, bowl_radius)
  stroke(pen, 5.0, bare_clay)
  for edge in [shape.floor, shape.roof] { stroke_line(pen, edge[..edge.size - 1], 3.0, bare_clay) }
  trace_hollow(pen, shape, shape.floor.size)
  fill(pen, inside)
}

// The bowl, and the channel as far as its first `length` points.
fn trace_hollow(pen: Pen, shape: Outline, length: Int) {
  oval(pen, middle, bowl_radius, bowl_radius)
  pen.move_to(0, 0)
  lines(pen, shape.roof[..length])
  lines(pen, shape.floor[..length].reversed())
  pen.close_path()
}

// Still tea stays level, and stops at the crest. Beyond that, it runs along the floor.
fn draw_tea(pen: Pen, pot: Pot, drops: Int) {
  shape = pot.outline
  surface = surface_depth(drops)
  if pot.head > 0.0 {
    layer(pen, () => {
      trace_hollow(pen, shape, shape.floor.size)
      pen.clip()
      stroke_line(
        pen,
        shape.floor[max(shape.crest(pot.tilt) - 1, 0)..],
        4.0 + 1.5 * pot.head,
        tea_color,
      )
    })
  }

  layer(pen, () => {
    trace_hollow(pen, shape, max(shape.crest(pot.tilt) + 1, 4))
    pen.clip()
    pen.rotate(-pot.tilt)
    depth = pen.create_linear_gradient(0, surface + 30.0, 0, surface + 160.0)
    depth.add_color_stop(0, tea_color)
    depth.add_color_stop(1, "#8a3f14")
    pen.fill_style = depth
    pen.fill_rect(-100, surface, 400, 300)
    pen.fill_style = pale_tea_color
    pen.fill_rect(-100, surface, 400, 2)
  })
}
