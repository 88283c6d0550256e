// Which part of the scene shows on the canvas.
import ../rules/round { Round }
import ../rules/vector { Vector }

// `corner` is the point of the scene at the canvas's top left, and `zoom` is pixels to a unit.
pub data Camera { corner: Vector, zoom: F64, pixels: Vector }

pub fn Camera.size(self) -> Vector { @pixels / @zoom }

pub fn Camera.to_pixels(self, point: Vector) -> Vector { (point - @corner) * @zoom }

// The least that has to show while pouring, and how much of that is below the tabletop.
const close_size = Vector { x: 510.0, y: 570.0 }
const drape_height = 112.0

// Follows the pot along the row. A wide canvas uses its extra room for the cups to come.
pub fn close_up(round: Round, pixels: Vector) -> Camera {
  zoom = min(pixels.x / close_size.x, pixels.y / close_size.y)
  size = pixels / zoom
  left = round.pot.x - 292.0 - (size.x - close_size.x) * 0.39
  Camera { corner: Vector(left, drape_height - size.y), zoom, pixels }
}

// Takes in the whole row and the rack above it, with room under it for two lines of tags.
pub fn overview(round: Round, pixels: Vector) -> Camera {
  width = round.tea.cups[round.tea.cups.size - 1].x + 440.0
  zoom = min(pixels.x / width, pixels.y / 435.0)
  size = pixels / zoom
  below = max(drape_height, 40.0 + 62.0 / zoom)
  Camera { corner: Vector(-260.0 - (size.x - width) / 2.0, below - size.y), zoom, pixels }
}

pub fn Camera.toward(self, other: Camera, share: F64) -> Camera {
  width = @size().toward(other.size(), share).x
  Camera { ..self, corner: @corner.toward(other.corner, share), zoom: @pixels.x / width }
}
