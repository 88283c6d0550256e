// The cups: their shapes, and how high a number of drops stands in each.

// `mouth` and `base` are half widths. A `belly` of 1 is a straight side, and more is rounder.
pub table Style | mouth: F64 | base: F64 | height: F64 | belly: F64 | capacity: Int {
  teacup        | 54.0       | 24.0      | 68.0        | 3.0        | 320
  bowl          | 60.0       | 20.0      | 58.0        | 2.4        | 280
  mug           | 46.0       | 42.0      | 84.0        | 1.0        | 370
  beaker        | 48.0       | 26.0      | 82.0        | 1.0        | 300
  demitasse     | 42.0       | 22.0      | 54.0        | 3.5        | 200
}

// The inside of a cup starts this far above the table.
pub const foot_height = 9.0

pub type Cup {
  pub readonly style: Style,
  pub readonly x: F64,
  // How many drops reach the line.
  pub readonly line: Int,
  pub readonly drops: Int,
}
  claim 0 <= @drops <= @style.capacity
  claim 0 < @line <= @style.capacity
  claim every method { @keeps(old self) }

// It's the same cup in the same place, and has lost no tea.
pub spec fn Cup.keeps(self, earlier: Cup) -> Bool {
  @style == earlier.style
    and identical(@x, earlier.x)
    and @line == earlier.line
    and @drops >= earlier.drops
}

pub type Percent = Int where 1 <= it <= 100

pub fn Cup.new(style: Style, x: F64, line_percent: Percent) -> Cup {
  Cup { style, x, line: style.capacity * line_percent / 100, drops: 0 }
}

// Returns false if the cup is full to the brim.
pub fn Cup.take_drop(edit self) -> Bool {
  claim result == (old @drops < @style.capacity)
  claim @drops == old @drops + (if result { 1 } else { 0 })

  if @drops == @style.capacity { return false }
  @drops += 1
  true
}

pub fn Cup.rim_y(self) -> F64 { -foot_height - @style.height }

// Half the width of the inside, at a height in the scene.
pub fn Cup.half_width_at(self, y: F64) -> F64 {
  depth = ((y - @rim_y()) / @style.height).clamp(0.0, 1.0)
  @style.mouth - (@style.mouth - @style.base) * depth.pow(@style.belly)
}

// The height in the scene at which this many drops stand. Tea rises faster where a cup is narrow.
pub fn Cup.level_y(self, drops: Int) -> F64 {
  wanted_area = area_below(@style, 0.0) * F64(drops) / F64(@style.capacity)
  var (high, low) = (0.0, 1.0)
  for _ in 0..16 {
    depth = (high + low) / 2.0
    if area_below(@style, depth) > wanted_area { high = depth } else { low = depth }
  }

  @rim_y() + @style.height * high
}

pub fn Cup.surface_y(self) -> F64 { @level_y(@drops) }

// The integral of the half width, from a depth between 0 and 1 down to the bottom.
fn area_below(style: Style, depth: F64) -> F64 {
  power = style.belly + 1.0
  style.mouth * (1.0 - depth) - (style.mouth - style.base) * (1.0 - depth.pow(power)) / power
}
