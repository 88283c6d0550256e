// The tablecloth, which keeps every spilled drop along with the reason that it was spilled.

// A dribble clung to the lip and ran down the spout. A shortfall and an overshoot left the lip
// cleanly, and came down before or beyond the cup. An overflow ran over the brim.
pub type Spill = dribble | shortfall | overshoot | overflow

pub data Stain { x: Int, source: Spill, drops: Size }

pub type Cloth { pub readonly stains: List<Stain> }
  claim every method { @keeps(old self) }

// No stain has moved, shrunk or changed its kind.
pub spec fn Cloth.keeps(self, earlier: Cloth) -> Bool {
  @stains.size >= earlier.stains.size and every index, was in earlier.stains {
    now = @stains[index]
    now.x == was.x and now.source == was.source and now.drops >= was.drops
  }
}

pub fn Cloth.new() -> Cloth {
  claim result.stains.is_empty()
  claim result.soaked() == 0 and every kind: Spill { result.soaked_by(kind) == 0 }

  Cloth { stains: [] }
}

// Claims count with these, since a spec's sum can't overflow.
pub spec fn Cloth.soaked(self) -> Int { @stains.sum(stain => Int(stain.drops)) }

pub spec fn Cloth.soaked_by(self, source: Spill) -> Int {
  @stains.sum(stain => if stain.source == source { Int(stain.drops) } else { 0 })
}

// The first `count` stains hold at least as many drops as they did.
proof fn stains_only_grow(earlier: Cloth, later: Cloth, count: Size) {
  require later.keeps(earlier) and count <= earlier.stains.size
  claim later.stains[..count].sum(stain => Int(stain.drops))
    >= earlier.stains[..count].sum(stain => Int(stain.drops))

  if count > 0 { stains_only_grow(earlier, later, count - 1) }
}

pub proof fn a_cloth_never_dries(earlier: Cloth, later: Cloth) {
  require later.keeps(earlier)
  claim later.soaked() >= earlier.soaked()

  stains_only_grow(earlier, later, earlier.stains.size)
}

pub fn Cloth.drops(self) -> Int {
  claim result == @soaked()
  claim result
    == @soaked_by(:dribble)
      + @soaked_by(:shortfall)
      + @soaked_by(:overshoot)
      + @soaked_by(:overflow)

  @stains.sum(stain => Int(stain.drops))
}

pub fn Cloth.drops_from(self, source: Spill) -> Int {
  claim result == @soaked_by(source)

  @stains.sum(stain => if stain.source == source { Int(stain.drops) } else { 0 })
}

// A drop joins a stain of its own kind if there's one within this distance.
const spread = 12

pub fn Cloth.soak_up(edit self, x: Int, source: Spill) {
  claim @soaked() == old @soaked() + 1
  claim every kind: Spill {
    @soaked_by(kind) == old @soaked_by(kind) + (if kind == source { 1 } else { 0 })
  }

  // The drop's stain is within 12 units of where it fell.
  claim any stain in @stains { stain.source == source and x - 12 <= stain.x <= x + 12 }

  nearby = @stains.find_where(stain => stain.source == source and (stain.x - x).abs() <= spread)
  if nearby is some(index) {
    @stains[index].drops += 1
  } else {
    @stains.push(Stain { x, source, drops: 1 })
  }
}

// A clean cloth has no largest source.
pub fn Cloth.largest_source(self) -> Spill? {
  claim (result is none) == every kind: Spill { @soaked_by(kind) == 0 }
  claim if result is some(largest) {
    every kind: Spill { @soaked_by(kind) <= @soaked_by(largest) }
  }

  claim every kind: Spill { (result == some(kind)) == @is_worst(kind) }

  var largest = Spill.dribble
  for source in [Spill.shortfall, :overshoot, :overflow] {
    if @drops_from(source) > @drops_from(largest) { largest = source }
  }

  if @drops_from(largest) > 0 { largest } else { none }
}

// Whether this source spilled the most. The order for ties is README.md's, and is spelled out so
// that it doesn't depend on the order of Spill's cases.
pub spec fn Cloth.is_worst(self, source: Spill) -> Bool {
  (dribbled, short) = (@soaked_by(:dribble), @soaked_by(:shortfall))
  (overshot, ran_over) = (@soaked_by(:overshoot), @soaked_by(:overflow))
  match source {
    :dribble => dribbled > 0 and dribbled >= short and dribbled >= overshot and dribbled >= ran_over
    :shortfall => short > dribbled and short >= overshot and short >= ran_over
    :overshoot => overshot > dribbled and overshot > short and overshot >= ran_over
    :overflow => ran_over > dribbled and ran_over > short and ran_over > overshot
  }
}
