// How a pot swings in the potter's hand, and how much tea that sends to the lip.
import math { pi }
import ./outline { Outline, bowl_radius, pivot }
import ./spout { Spout }
import ./vector { Vector }

// The rules move in fixed ticks, so a pour is the same on every screen.
pub const ticks_a_second = 120
pub const tick_seconds = 1.0 / F64(ticks_a_second)

// How many drops would fill the bowl.
const bowl_drops = 2400
const max_tilt = 1.1

pub type Pot {
  pub readonly spout: Spout,
  pub readonly outline: Outline,
  // How far along the table the pivot is.
  pub x: F64,
  pub readonly tilt: F64 = 0.0,
  spin: F64 = 0.0,
  // How deep the tea runs over the spout's crest. It lags behind the tilt.
  pub readonly head: F64 = 0.0,
}
  // The shape that's drawn is that of the spout that decides the dribbling.
  claim identical(@outline, Outline(@spout))

pub fn Pot.new(spout: Spout, x: F64) -> Pot { Pot { spout, outline: Outline(spout), x } }

// Where a point of the outline is in the scene. The hand comes in a little as the pot tilts.
pub fn Pot.place(self, point: Vector) -> Vector {
  Vector(@x + 20.0 * @tilt, -262.0 + 60.0 * @tilt) + (point - pivot).turned(@tilt)
}

// How far below the middle of the bowl the tea's surface is. The bowl is round, so that doesn't
// depend on the tilt.
pub fn surface_depth(drops: Int) -> F64 {
  var (high, low) = (-1.0, 1.0)
  for _ in 0..20 {
    depth = (high + low) / 2.0
    share_below = (depth.acos() - depth * (1.0 - depth * depth).sqrt()) / pi
    if share_below * F64(bowl_drops) > F64(drops) { high = depth } else { low = depth }
  }

  bowl_radius * high
}

// Moves on by one tick, with `drops` of tea inside.
pub fn Pot.swing(edit self, is_held: Bool, drops: Int) {
  claim identical(@spout, old @spout) and identical(@outline, old @outline)

  crest = @outline.floor[@outline.crest(@tilt)].turned(@tilt)
  depth_over_crest = crest.y - surface_depth(drops)

  // The hand moves briskly while the tea is far from the lip, and a light pot tips faster.
  briskness = 0.022 * max(-depth_over_crest, 0.0)
  lightness = 1.0 - F64(drops) / F64(bowl_drops)
  wanted_spin = if is_held { 0.13 + 0.13 * lightness + briskness } else { -0.45 - briskness }
  @spin = ease(@spin, wanted_spin, 0.11)
  @tilt = (@tilt + @spin * tick_seconds).clamp(0.0, max_tilt)
  if @tilt == 0.0 or @tilt == max_tilt { @spin = 0.0 }

  @head = if drops == 0 { 0.0 } else { max(ease(@head, depth_over_crest, 0.07), 0.0) }
}

// One tick's progress toward a value, with a lag of about `seconds`.
fn ease(value: F64, wanted: F64, seconds: F64) -> F64 {
  value + (wanted - value) * tick_seconds / seconds
}

// How fast the tea is going at the lip, in units a second.
pub fn Pot.speed(self) -> Int { (16.0 * @head.pow(0.8)).to_int_clamped(0, 1000) }

pub fn Pot.drops_a_second(self) -> F64 { 0.16 * F64(@spout.bore) * @head }

pub fn Pot.cling_percent(self) -> Int { @spout.cling_percent(@speed()) }

// Whether no more tea will come unless the pot is tipped again.
pub fn Pot.has_stopped(self) -> Bool { @head == 0.0 and @spin <= 0.0 }
