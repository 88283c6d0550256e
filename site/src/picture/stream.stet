// The tea that's in the air. Each drop is drawn where the rules have it, and neighbors run
// together.
import browser
import ../rules/drop { Drop, clinging_position }
import ../rules/pot { Pot }
import ../rules/vector { Vector }
import ./paint { Pen, fill_oval, pale_tea_color, stroke_line, tea_color }

// Drops that are further apart than this have broken away from each other.
const joining_distance = 24.0

pub fn draw(pen: Pen, pot: Pot, air: [Drop]) {
  // Each drop is drawn, either as part of the jet or by itself.
  claim every drop in air {
    draw_drip(drop: drop) called or any draw_jet(_, _, jet) returned _ {
      any part in jet { identical(part, drop) }
    }
  }

  draw_film(pen, pot, air)
  draw_jet(pen, pot, air.filter(is_in_jet))
  for drop in air {
    if not is_in_jet(drop) { draw_drip(pen, drop) }
  }
}

fn is_in_jet(drop: Drop) -> Bool { drop.course is :thrown(_) | :in_cup(_) }

fn draw_drip(pen: Pen, drop: Drop) {
  stretch = 1.0 + min(drop.velocity.y / 700.0, 0.9)
  fill_oval(pen, drop.at, 2.9, 2.9 * stretch, tea_color)
  fill_oval(pen, drop.at - Vector(0.8, 0.8), 0.9, 0.9 * stretch, pale_tea_color)
}

// Clinging drops leave the clay wet from the newest to the oldest.
fn draw_film(pen: Pen, pot: Pot, air: [Drop]) {
  progresses =
    air.filter_map(drop => if drop.course is :clinging(progress) { some(progress) } else { none })
  newest = progresses.min() else return
  oldest = progresses.max() else return
  start = if pot.head > 0.0 and pot.cling_percent() > 0 { 0.0 } else { newest }
  wet = List.filled_by(
    31,
    step => clinging_position(pot, start + (oldest - start) * F64(step) / 30.0),
  )
  stroke_line(pen, wet, 3.6, tea_color)
}

fn draw_jet(pen: Pen, pot: Pot, drops: [Drop]) {
  // The drops run along the underside of the jet, so it's thickened upward.
  up = pot.outline.aim.turned(pot.tilt).normal()
  tip = pot.place(pot.outline.tip())
  points = drops.map(drop => drop.at)
  for index, point in points {
    width = width_at(points, index)
    next = points.get(index + 1) else tip
    end = if (next - point).length() < joining_distance { next } else { point + Vector(0.0, 0.1) }
    lift = up * (width / 2.0)
    stroke_line(pen, [point + lift, end + lift], width, tea_color)
  }

  for index, drop in drops {
    if drop.number % 4 != 0 { continue }
    width = width_at(points, index)
    glint = drop.at + up * (width * 0.6)
    stroke_line(pen, [glint, glint - drop.velocity * 0.012], width * 0.22, pale_tea_color)
  }
}

// The jet is thick where drops crowd together, so it thins as it falls.
fn width_at(points: [Vector], index: Int) -> F64 {
  (first, last) = (max(index - 4, 0), min(index + 4, points.size - 1))
  if first == last { return 4.5 }
  spacing = (points[last] - points[first]).length() / F64(last - first)
  (2.5 + 22.0 / max(spacing, 1.0)).clamp(4.5, 10.0)
}
