// The pottery behind the table.
import browser
import math { pi }
import ../rules/vector { Vector }
import ./camera { Camera }
import ./paint { Pen, fill, fill_box, fill_shape, layer, scatter, stroke, stroke_line }

const bay_width = 900.0
const shelf_y = -318.0

pub fn draw(pen: Pen, camera: Camera) {
  (corner, size) = (camera.corner, camera.size())
  wall = pen.create_linear_gradient(0, -620, 0, 0)
  wall.add_color_stop(0, "#16292c")
  wall.add_color_stop(1, "#2f5251")
  pen.fill_style = wall
  pen.fill_rect(corner.x, corner.y, size.x, size.y)

  // The wall is further off than the table, so it slides by at half the speed.
  left = corner.x / 2.0
  first_bay = (left / bay_width).floor().to_int_clamped()
  last_bay = ((left + size.x) / bay_width).floor().to_int_clamped()
  for bay in first_bay..=last_bay {
    layer(pen, () => {
      pen.translate(left + F64(bay) * bay_width, 0)
      draw_tiles(pen, bay)
      draw_shelf(pen, bay)
      draw_window(pen)
    })
  }
}

fn draw_tiles(pen: Pen, bay: Int) {
  for column in 0..18 {
    for row in 0..3 {
      shine = 0.025 + 0.04 * scatter(bay * 54 + column * 3 + row)
      pen.fill_style = "rgb(190 235 220 / {shine.to_fixed(3)})"
      pen.fill_rect(column * 50 + 1, -72 - row * 50, 48, 48)
    }
  }
}

fn draw_shelf(pen: Pen, bay: Int) {
  for place in 0..7 { draw_vase(pen, 62.0 + 72.0 * F64(place), bay * 7 + place) }
  fill_box(pen, Vector(16.0, shelf_y), Vector(524.0, 10.0), 2.0, "#4a4a3e")
  for x in [60.0, 480.0] {
    bracket = [
      Vector(x, 10.0),
      Vector(x + 16.0, 10.0),
      Vector(x + 11.0, 36.0),
      Vector(x + 5.0, 36.0),
    ]
    fill_shape(pen, bracket.map(point => point + Vector(0.0, shelf_y)), "#353d36")
  }
}

// No two come off the wheel alike.
fn draw_vase(pen: Pen, x: F64, seed: Int) {
  height = 32.0 + 54.0 * scatter(seed)
  belly = 26.0 + 16.0 * scatter(seed + 100)
  neck = 6.0 + 16.0 * scatter(seed + 200)
  (top, shoulder) = (shelf_y - height, shelf_y - height * 0.8)
  pen.begin_path()
  pen.move_to(x - 13.0, shelf_y)
  pen.bezier_curve_to(x - belly, shelf_y - height * 0.3, x - belly, shoulder, x - neck, top + 7.0)
  pen.line_to(x - neck - 3.0, top)
  pen.line_to(x + neck + 3.0, top)
  pen.line_to(x + neck, top + 7.0)
  pen.bezier_curve_to(x + belly, shoulder, x + belly, shelf_y - height * 0.3, x + 13.0, shelf_y)
  fill(pen, ["#54544a", "#3b5a59", "#5b5046", "#44605a"][seed.floor_mod(4)])
}

fn draw_window(pen: Pen) {
  (x, sill, spring) = (720.0, -205.0, -335.0)
  dusk = pen.create_linear_gradient(0, -420, 0, sill)
  dusk.add_color_stop(0, "#2f5560")
  dusk.add_color_stop(1, "#7d8f7c")
  pen.begin_path()
  pen.move_to(x - 80.0, sill)
  pen.arc(x, spring, 80, pi, 0)
  pen.line_to(x + 80.0, sill)
  pen.close_path()
  pen.fill_style = dusk
  pen.fill()
  stroke(pen, 9.0, "#1b3032")
  stroke_line(pen, [Vector(x, sill), Vector(x, spring - 80.0)], 5.0, "#1b3032")
  for y in [spring, spring + 65.0] {
    stroke_line(pen, [Vector(x - 80.0, y), Vector(x + 80.0, y)], 5.0, "#1b3032")
  }

  fill_box(pen, Vector(x - 96.0, sill), Vector(192.0, 10.0), 2.0, "#4a4a3e")
}
