// Which part of the scene shows on the canvas.
import ../rules/round { Round }
import ../rules/vector { Vector }
import ./paint { label_height }

// `corner` is the point of the scene at the canvas's top left, and `zoom` is pixels to a unit.
// `tag_lines` is how many lines of tags go under the table.
pub data Camera { corner: Vector, zoom: F64, pixels: Vector, tag_lines: Int = 2 }

pub fn Camera.size(self) -> Vector { @pixels / @zoom }

pub fn Camera.to_pixels(self, point: Vector) -> Vector { (point - @corner) * @zoom }

// Tags hang in lines from this depth under the tabletop, just past the table's front edge. The
// depth is in the scene's units. A line is in pixels, and has a label with a little space round it.
const tag_depth = 44.0
pub const tag_line_height = label_height + 3.0

// The middle of a tag on the first line, in pixels. Its top is one pixel clear of `tag_depth`.
pub fn Camera.tag_center(self, x: F64) -> Vector {
  @to_pixels(Vector(x, tag_depth)) + Vector(0.0, 1.0 + label_height / 2.0)
}

// The least that has to show while pouring, and how much of that is below the tabletop.
const close_size = Vector { x: 510.0, y: 570.0 }
const drape_height = 112.0

// Follows the pot along the row. A wide canvas uses its extra room for the cups to come.
fn following_pot(round: Round, pixels: Vector) -> Camera {
  zoom = min(pixels.x / close_size.x, pixels.y / close_size.y)
  size = pixels / zoom
  left = round.pot.x - 292.0 - (size.x - close_size.x) * 0.39
  Camera { corner: Vector(left, drape_height - size.y), zoom, pixels }
}

// In a small picture, this raises the table until both lines of tags show. Raising it shrinks the
// drape too, so it has to rise by a little more than what's missing.
pub fn close_up(round: Round, pixels: Vector) -> Camera {
  room = drape_height - tag_depth
  missing = max(2.0 * tag_line_height - room * following_pot(round, pixels).zoom, 0.0)
  rise = missing / (1.0 - room / close_size.y)
  Camera { ..following_pot(round, pixels - Vector(0.0, rise)), pixels }
}

// The rack's pots end this far above the tabletop.
const rack_height = 306.0

// However wide the canvas is, a review shows the whole drape, the rack and a strip of wall over it.
const least_overview_height = drape_height + rack_height + 17.0

// A review counts its room for tags from a little above where they hang, and adds a margin in
// pixels. That makes up the difference, and keeps the last line off the picture's edge.
const tag_room_depth = tag_depth - 4.0
const tag_room_margin = 12.0

// Below this zoom, each pot's points go above it, and take this many pixels.
pub const small_zoom = 0.5
pub const points_room = label_height + 4.0

// A picture that's narrower than this has no room for two kinds of tag on one line.
const narrow_width = 480.0

// Where the row begins and ends, with a margin for its stains.
pub fn row_ends(round: Round) -> (F64, F64) {
  (-260.0, round.tea.cups[round.tea.cups.size - 1].x + 180.0)
}

// Takes in the whole row and the rack above it, with room under it for the tags. Tags and points
// don't shrink with the scene, so the zoom is fitted to the height that they leave.
pub fn overview(round: Round, pixels: Vector) -> Camera {
  (left, right) = row_ends(round)
  width = right - left
  tag_lines = if pixels.x < narrow_width { 4 } else { 2 }
  tag_room = tag_room_margin + tag_line_height * F64(tag_lines)
  height = tag_room_depth + rack_height
  whole_scene = min(pixels.x / width, pixels.y / least_overview_height)
  var zoom = min(whole_scene, (pixels.y - tag_room) / height)
  if zoom < small_zoom {
    zoom = min(zoom, (pixels.y - tag_room - points_room) / height)
  }

  size = pixels / zoom
  below = max(drape_height, tag_room_depth + tag_room / zoom)
  Camera { corner: Vector(left - (size.x - width) / 2.0, below - size.y), zoom, pixels, tag_lines }
}

pub fn Camera.toward(self, other: Camera, share: F64) -> Camera {
  // Rounding could leave the zoom on the wrong side of `small_zoom`.
  if share == 1.0 { return other }

  width = @size().toward(other.size(), share).x
  Camera { ..self, corner: @corner.toward(other.corner, share), zoom: @pixels.x / width }
}
