// Short ways to draw the shapes that the pictures are made of.
import browser
import math { tau }
import ../rules/vector { Vector }

pub type Pen = CanvasRenderingContext2D

pub const tea_color = "#d9822b"
pub const pale_tea_color = "#f6bd6b"

// Adds lines through these points to the current path.
pub fn lines(pen: Pen, points: [Vector]) {
  for point in points { pen.line_to(point.x, point.y) }
}

pub fn outline(pen: Pen, points: [Vector]) {
  pen.begin_path()
  lines(pen, points)
}

pub fn fill_shape(pen: Pen, points: [Vector], color: Str) {
  outline(pen, points)
  fill(pen, color)
}

pub fn stroke_line(pen: Pen, points: [Vector], width: F64, color: Str) {
  outline(pen, points)
  stroke(pen, width, color)
}

pub fn oval(pen: Pen, center: Vector, across: F64, down: F64) {
  pen.begin_path()
  pen.ellipse(center.x, center.y, across, down, 0, 0, tau)
}

pub fn fill_oval(pen: Pen, center: Vector, across: F64, down: F64, color: Str) {
  oval(pen, center, across, down)
  fill(pen, color)
}

pub fn fill_box(pen: Pen, corner: Vector, size: Vector, radius: F64, color: Str) {
  pen.begin_path()
  pen.round_rect(corner.x, corner.y, size.x, size.y, radius)
  fill(pen, color)
}

pub fn fill(pen: Pen, color: Str) {
  pen.fill_style = color
  pen.fill()
}

pub fn stroke(pen: Pen, width: F64, color: Str) {
  pen.line_width = width
  pen.line_cap = :round
  pen.line_join = :round
  pen.stroke_style = color
  pen.stroke()
}

// In pixels, at any zoom.
pub const label_height = 22.0

// Dark words on a colored pill. The pen should be in pixels, so that they're always legible.
pub fn label(pen: Pen, text: Str, center: Vector, color: Str) {
  size = Vector(label_width(pen, text), label_height)
  fill_box(pen, center - size / 2.0, size, label_height / 2.0, color)
  pen.text_align = :center
  pen.text_baseline = :middle
  pen.fill_style = "#132326"
  pen.fill_text(text, center.x, center.y + 0.5)
}

// This leaves the pen with a label's font.
pub fn label_width(pen: Pen, text: Str) -> F64 {
  pen.font = "600 13px system-ui, sans-serif"
  pen.measure_text(text).width + 16.0
}

// Whatever `draw` does to the pen's transform, clip or styles is undone afterward.
pub fn layer(pen: Pen, draw: fn()) {
  pen.save()
  draw()
  pen.restore()
}

// A number from 0 to 1 that looks random, and is the same on every frame.
pub fn scatter(seed: Int) -> F64 { ((F64(seed) * 12.9898).sin() * 43758.5453).floor_mod(1.0) }

// Gives a canvas a pixel for each of the screen's, and returns its size in CSS pixels. The pen then
// draws in those.
pub fn fit(pen: Pen) -> Vector {
  canvas = pen.canvas
  size = Vector(F64(canvas.client_width), F64(canvas.client_height))
  density = min(window.device_pixel_ratio, 2.0)
  width = (size.x * density).round().to_int_clamped(1, 8192)
  height = (size.y * density).round().to_int_clamped(1, 8192)
  if canvas.width != width { canvas.width = width }
  if canvas.height != height { canvas.height = height }
  pen.set_transform(density, 0, 0, density, 0, 0)
  size
}

// Goes from 0 to 1 as `share` does, but starts and stops gently.
pub fn gently(share: F64) -> F64 {
  t = share.clamp(0.0, 1.0)
  t * t * (3.0 - 2.0 * t)
}
