// Which part of the scene shows on the canvas.
import ../rules/round { Round }
import ../rules/vector { Vector }

// `corner` is the point of the scene at the canvas's top left, and `zoom` is pixels to a unit.
pub data Camera { corner: Vector, zoom: F64, pixels: Vector }

pub fn Camera.size(self) -> Vector { @pixels / @zoom }

pub fn Camera.to_pixels(self, point: Vector) -> Vector { (point - @corner) * @zoom }

// The least that has to show while pouring, and how much of that is below the tabletop.
const close_size = Vector { x: 510.0, y: 540.0 }
const drape_height = 112.0

// Follows the pot along the row. A wide canvas uses its extra room for the cups to come.
pub fn close_up(round: Round, pixels: Vector) -> Camera {
  zoom = min(pixels.x / close_size.x, pixels.y / close_size.y)
  size = pixels / zoom
  left = round.pot.x - 292.0 - (size.x - close_size.x) * 0.39
  Camera { corner: Vector(left, drape_height - size.y), zoom, pixels }
}
