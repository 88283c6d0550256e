// The potter's arm, which comes down from the left to the pot's handle.
import browser
import ../rules/pot { Pot }
import ../rules/vector { Vector }
import ./paint { Pen, fill_box, fill_shape, layer, stroke_line }

const skin = "#c98f68"
const skin_shade = "#a56e4c"

// The grip is at the outside of the handle.
fn at_grip(pen: Pen, pot: Pot, angle: F64, draw: fn()) {
  grip = pot.place(Vector(-166.0, -14.0))
  layer(pen, () => {
    pen.translate(grip.x, grip.y)
    pen.rotate(angle)
    draw()
  })
}

// The wrist bends, so the arm turns less than the pot does.
pub fn draw_arm(pen: Pen, pot: Pot) {
  at_grip(pen, pot, 0.3 + 0.35 * pot.tilt, () => {
    fill_shape(pen, limb(-20.0, 21.0, -130.0, 29.0), skin)
    fill_shape(pen, limb(-110.0, 35.0, -2400.0, 130.0), "#b8552f")
    fill_box(pen, Vector(-140.0, -41.0), Vector(44.0, 82.0), 14.0, "#d06f45")
    stroke_line(pen, [Vector(-119.0, -36.0), Vector(-116.0, 36.0)], 2.0, "#b8552f")
  })
}

fn limb(near: F64, near_radius: F64, far: F64, far_radius: F64) -> List<Vector> {
  [
    Vector(near, -near_radius),
    Vector(far, -far_radius),
    Vector(far, far_radius),
    Vector(near, near_radius),
  ]
}

pub fn draw_hand(pen: Pen, pot: Pot) {
  at_grip(pen, pot, 0.1 + 0.9 * pot.tilt, () => {
    fill_box(pen, Vector(-52.0, -36.0), Vector(58.0, 66.0), 26.0, skin)
    for finger in 0..4 {
      y = -22.0 + 14.5 * F64(finger)
      tip = Vector(if finger == 3 { 12.0 } else { 18.0 }, y + 1.0)
      stroke_line(pen, [Vector(-4.0, y), tip], 16.0, skin_shade)
      stroke_line(pen, [Vector(-12.0, y), tip], 13.5, skin)
    }

    stroke_line(pen, [Vector(-28.0, -24.0), Vector(-4.0, -44.0), Vector(22.0, -51.0)], 17.0, skin)
  })
}
