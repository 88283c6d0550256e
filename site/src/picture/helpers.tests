import ../rules/game { Game }
import ../rules/vector { Vector }
import ./camera { Camera }

// The shot that a review ends up with, on a canvas of this size.
pub fn review_shot(width: Int, height: Int) -> Camera {
  (round, pixels) = (Game().round, Vector(F64(width), F64(height)))
  camera.close_up(round, pixels).toward(camera.overview(round, pixels), 1.0)
}

// style.css keeps the canvas at least this high.
pub type Height = Int where 176 <= it <= 2200
pub type Width = Int where 360 <= it <= 3840

// Whether a box with this middle and size is all on the canvas.
pub fn shows(shot: Camera, middle: Vector, size: Vector) -> Bool {
  (near, far) = (middle - size / 2.0, middle + size / 2.0)
  near.x >= 0.0 and near.y >= 0.0 and far.x <= shot.pixels.x and far.y <= shot.pixels.y
}
