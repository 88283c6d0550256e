// One drop's way from the lip to a cup or the cloth.
import ./cloth { Spill }
import ./cup { Cup }
import ./pot { Pot, tick_seconds }
import ./vector { Vector, along }

const gravity = 1600.0
const cup_wall = 5.0

// A clinging drop's progress runs from 0 to 1 round the lip, and from 1 to 2 along the underside.
const lip_progress_a_second = 9.0
const underside_progress_a_second = 1.5
pub const dripping_point = 1.5

pub type Course =
  | thrown(cup_x: F64)
  | clinging(progress: F64)
  | dripping
  | in_cup(index: Size)
  | running_over

// Drops are numbered in the order that they left the pot.
pub data Drop { number: Int, course: Course, at: Vector, velocity: Vector = Vector {} }

pub type Fate = airborne(Drop) | caught(index: Size) | landed(x: Int, source: Spill)

pub fn thrown_from(pot: Pot, number: Int, cup_x: F64) -> Drop {
  velocity = pot.outline.aim.turned(pot.tilt) * F64(pot.speed())
  Drop { number, course: :thrown(cup_x), at: pot.place(pot.outline.tip()), velocity }
}

pub fn clinging_to(pot: Pot, number: Int) -> Drop {
  Drop { number, course: :clinging(0.0), at: clinging_position(pot, 0.0) }
}

pub fn running_over(cup: Cup, number: Int) -> Drop {
  side = if number % 2 == 0 { -1.0 } else { 1.0 }
  at = Vector(cup.x + side * (cup.style.mouth + cup_wall), cup.rim_y())
  Drop { number, course: :running_over, at }
}

pub fn clinging_position(pot: Pot, progress: F64) -> Vector {
  if progress < 1.0 { return pot.place(along(pot.outline.lip, progress)) }
  pot.place(along(pot.outline.underside, progress - 1.0))
}

// What has become of this drop one tick later.
pub fn Drop.fate(self, pot: Pot, cups: [Cup]) -> Fate {
  match @course {
    :clinging(progress) => :airborne(@crept(pot, progress))
    :in_cup(index) => @fallen().inside(cups[index], index)
    :thrown(cup_x) => @outside(cups, if @at.x < cup_x { :shortfall } else { :overshoot })
    :dripping => @outside(cups, :dribble)
    :running_over => @outside([], :overflow)
  }
}

fn Drop.crept(self, pot: Pot, progress: F64) -> Drop {
  if progress >= dripping_point {
    // Drips scatter a little, by their numbers and not by chance, so that a pour can be repeated.
    return Drop { ..self, course: :dripping, velocity: Vector(-F64(@number * 7 % 11) * 4.0, 0.0) }
  }

  rate = if progress < 1.0 { lip_progress_a_second } else { underside_progress_a_second }
  further = progress + rate * tick_seconds
  Drop { ..self, course: :clinging(further), at: clinging_position(pot, further) }
}

fn Drop.fallen(self) -> Drop {
  velocity = @velocity + Vector(0.0, gravity * tick_seconds)
  Drop { ..self, velocity, at: @at + velocity * tick_seconds }
}

fn Drop.inside(self, cup: Cup, index: Size) -> Fate {
  if @at.y >= cup.surface_y() { return :caught(index) }
  room = cup.half_width_at(@at.y)
  :airborne(Drop { ..self, at: Vector(@at.x.clamp(cup.x - room, cup.x + room), @at.y) })
}

// Any cup catches what falls into its mouth, and stops what hits its side.
fn Drop.outside(self, cups: [Cup], source: Spill) -> Fate {
  var next = @fallen()
  if next.at.y >= 0.0 { return :landed(next.at.x.round().to_int_clamped(), source) }

  for index, cup in cups {
    if next.at.y < cup.rim_y() { continue }
    distance = (next.at.x - cup.x).abs()
    if @at.y < cup.rim_y() and distance <= cup.style.mouth {
      next.course = :in_cup(index)
    } else if distance <= cup.half_width_at(next.at.y) + cup_wall {
      next.velocity.x = 0.0
    }
  }

  :airborne(next)
}
