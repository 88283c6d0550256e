// The tablecloth, which keeps every spilled drop along with the reason that it was spilled.

// A dribble clung to the lip and ran down the spout. A shortfall and an overshoot left the lip
// cleanly, and came down before or beyond the cup. An overflow ran over the brim.
pub type Spill = dribble | shortfall | overshoot | overflow

pub data Stain { x: Int, source: Spill, drops: Size }

pub type Cloth { pub readonly stains: List<Stain> }

pub fn Cloth.new() -> Cloth {
  claim result.soaked() == 0

  Cloth { stains: [] }
}

// Claims count with this, since a spec's sum can't overflow.
pub spec fn Cloth.soaked(self) -> Int { @stains.sum(stain => Int(stain.drops)) }

pub fn Cloth.drops(self) -> Int {
  claim result == @soaked()

  @stains.sum(stain => Int(stain.drops))
}

pub fn Cloth.drops_from(self, source: Spill) -> Int {
  @stains.sum(stain => if stain.source == source { Int(stain.drops) } else { 0 })
}

// A drop joins a stain of its own kind if there's one within this distance.
const spread = 12

pub fn Cloth.soak_up(edit self, x: Int, source: Spill) {
  claim @soaked() == old @soaked() + 1
  claim every kind: Spill {
    @drops_from(kind) == old @drops_from(kind) + (if kind == source { 1 } else { 0 })
  }

  nearby = @stains.find_where(stain => stain.source == source and (stain.x - x).abs() <= spread)
  if nearby is some(index) {
    @stains[index].drops += 1
  } else {
    @stains.push(Stain { x, source, drops: 1 })
  }
}

// A clean cloth has no largest source. A tie goes to the one that Spill lists first.
pub fn Cloth.largest_source(self) -> Spill? {
  claim (result is none) == every kind: Spill { @drops_from(kind) == 0 }
  claim if result is some(largest) {
    every kind: Spill { @drops_from(kind) <= @drops_from(largest) }
  }

  var largest = Spill.dribble
  for source in [Spill.shortfall, :overshoot, :overflow] {
    if @drops_from(source) > @drops_from(largest) { largest = source }
  }

  if @drops_from(largest) > 0 { largest } else { none }
}
