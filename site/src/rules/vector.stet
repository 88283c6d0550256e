// A position or a velocity in the scene. The tabletop is at y = 0, and y points down.
pub data Vector { x: F64 = 0.0, y: F64 = 0.0 }
pub Vector is vector

pub fn Vector.new(x: F64, y: F64) -> Vector { Vector { x, y } }

// A direction, in radians clockwise from the right.
pub fn heading(angle: F64) -> Vector { Vector(angle.cos(), angle.sin()) }

pub fn Vector.length(self) -> F64 { @x.hypot(@y) }

pub fn Vector.turned(self, angle: F64) -> Vector {
  (sin, cos) = (angle.sin(), angle.cos())
  Vector(@x * cos - @y * sin, @x * sin + @y * cos)
}

// A direction at right angles to this one. If this points right, the result points up.
pub fn Vector.normal(self) -> Vector { Vector(@y, -@x) / @length() }

pub fn Vector.toward(self, other: Vector, share: F64) -> Vector { self + (other - self) * share }

// The point that's `share` of the way through a path's points, from 0 to 1.
pub fn along(path: [Vector], share: F64) -> Vector {
  position = share * F64(path.size - 1)
  index = position.floor().to_int_clamped(0, path.size - 2)
  path[index].toward(path[index + 1], position - F64(index))
}
