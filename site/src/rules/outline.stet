// The shape of a pot, in section. The picture draws these points and the tea runs along them, so
// what the player sees is what pours. The origin is the middle of the bowl, with the pot upright.
import math { pi }
import ./spout { Spout }
import ./vector { Vector, heading }

pub const bowl_radius = 82.0

// Where the first spout's channel ends. The potter turns every pot about this point.
pub const pivot = Vector { x: 182.0, y: -60.0 }

const segments = 16
const lip_segments = 8

pub data Outline {
  // The bottom and the top of the channel, from the bowl to the opening.
  floor: List<Vector>,
  roof: List<Vector>,
  // The way that clinging tea goes, which is round the lip and then back under the spout.
  lip: List<Vector>,
  underside: List<Vector>,
  // The direction in which tea leaves the opening.
  aim: Vector,
}

pub fn Outline.new(spout: Spout) -> Outline {
  (droop, reach) = (F64(spout.droop), F64(spout.reach))
  aim = heading((droop - 22.0).to_radians())
  tip = pivot + Vector(reach, 0.7 * droop - 0.1 * reach)
  top = tip + aim.normal() * (0.75 * F64(spout.bore)) - aim * 5.0
  radius = F64(spout.lip) / 10.0
  floor = curve(Vector(70.0, 52.0), Vector(150.0, 48.0), tip - aim * 62.0, tip)

  Outline {
    floor,
    roof: curve(Vector(78.0, 4.0), Vector(116.0, 0.0), top - aim * 72.0, top),
    lip: half_circle(tip, aim, radius),
    underside: wall_under(floor, aim, 2.0 * radius),
    aim,
  }
}

pub fn Outline.tip(self) -> Vector { @floor[segments] }

// The index of the floor's highest point at this tilt, which the tea has to rise above to pour.
pub fn Outline.crest(self, tilt: F64) -> Int {
  down = Vector(tilt.sin(), tilt.cos())
  var (highest, least_depth) = (0, F64.infinity())
  for index, point in @floor {
    depth = point.x * down.x + point.y * down.y
    if depth < least_depth { (highest, least_depth) = (index, depth) }
  }

  highest
}

// A cubic Bézier curve.
fn curve(from: Vector, first: Vector, second: Vector, to: Vector) -> List<Vector> {
  List.filled_by(segments + 1, index => {
    t = F64(index) / F64(segments)
    middle = first.toward(second, t)
    from.toward(first, t).toward(middle, t).toward(middle.toward(second.toward(to, t), t), t)
  })
}

fn half_circle(tip: Vector, aim: Vector, radius: F64) -> List<Vector> {
  spoke = aim.normal() * radius
  List.filled_by(lip_segments + 1, index => {
    tip - spoke + spoke.turned(pi * F64(index) / F64(lip_segments))
  })
}

// The clay is as thick as the lip at the opening, and as thick as the bowl's wall at the root.
fn wall_under(floor: [Vector], aim: Vector, lip_thickness: F64) -> List<Vector> {
  List.filled_by(segments + 1, step => {
    index = segments - step
    direction = if step == 0 { aim } else { floor[index + 1] - floor[max(index - 1, 0)] }
    nearness = (F64(index) / F64(segments)).powi(3)
    floor[index] - direction.normal() * (13.0 + (lip_thickness - 13.0) * nearness)
  })
}
