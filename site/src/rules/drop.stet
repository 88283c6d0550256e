// One drop's way from the lip to a cup or the cloth.
import ./cloth { Spill }
import ./cup { Cup }
import ./pot { Pot, tick_seconds }
import ./vector { Vector, along }

const gravity = 1600.0
const cup_wall = 5.0

// A clinging drop's progress runs from 0 to 1 round the lip, and from 1 to 2 along the underside.
const lip_progress_a_second = 9.0
const underside_progress_a_second = 1.5
pub const dripping_point = 1.5

pub type Course =
  | thrown(cup_x: F64)
  | clinging(progress: F64)
  | dripping
  | in_cup(index: Size)
  | running_over

// Drops are numbered in the order that they left the pot.
pub data Drop { number: Int, course: Course, at: Vector, velocity: Vector = Vector {} }

pub type Fate = airborne(Drop) | caught(index: Size) | landed(x: Int, source: Spill)

pub fn thrown_from(pot: Pot, number: Int, cup_x: F64) -> Drop {
  thrown_at(pot.speed(), pot, number, cup_x)
}

fn thrown_at(speed: Int, pot: Pot, number: Int, cup_x: F64) -> Drop {
  velocity = pot.outline.aim.turned(pot.tilt) * F64(speed)
  Drop { number, course: :thrown(cup_x), at: pot.place(pot.outline.tip()), velocity }
}

// About how far past the cup's middle a drop would cross its rim, if it left the lip now at this
// speed.
pub fn miss_at(speed: Int, pot: Pot, cup: Cup) -> F64 {
  var drop = thrown_at(speed, pot, 0, cup.x)
  while drop.at.y < cup.rim_y() { drop = drop.fallen() }

  // A cup looks for a drop up to a tick after it crosses. Counting that as half a tick keeps the
  // answer from jittering as the pot tilts.
  seconds_late = (drop.at.y - cup.rim_y()) / drop.velocity.y
  drop.at.x + drop.velocity.x * (tick_seconds / 2.0 - seconds_late) - cup.x
}

pub fn clinging_to(pot: Pot, number: Int) -> Drop {
  Drop { number, course: :clinging(0.0), at: clinging_position(pot, 0.0) }
}

pub fn running_over(cup: Cup, number: Int) -> Drop {
  side = if number % 2 == 0 { -1.0 } else { 1.0 }
  at = Vector(cup.x + side * (cup.style.mouth + cup_wall), cup.rim_y())
  Drop { number, course: :running_over, at }
}

pub fn clinging_position(pot: Pot, progress: F64) -> Vector {
  if progress < 1.0 { return pot.place(along(pot.outline.lip, progress)) }
  pot.place(along(pot.outline.underside, progress - 1.0))
}

// What has become of this drop one tick later.
pub fn Drop.fate(self, pot: Pot, cups: [Cup]) -> Fate {
  claim every source: Spill {
    (result is :landed(_, kind) and kind == source) == @lands_as(source)
  }

  claim if result is :landed(x, _) { x == @stain_x() }
  claim if result is :caught(index) { @course is :in_cup(entered) and entered == index }
  claim if result is :airborne(next) { next.number == @number and may_follow(@course, next.course) }

  // A falling drop goes into a cup just when it passes through that cup's mouth.
  claim if @course is :thrown(_) | :dripping and result is :airborne(next) {
    if next.course is :in_cup(index) {
      index < cups.size and @enters(cups[index])
    } else {
      every cup in cups { not @enters(cup) }
    }
  }

  match @course {
    :clinging(progress) => :airborne(@crept(pot, progress))
    :in_cup(index) => @fallen().inside(cups[index], index)
    :thrown(cup_x) => @outside(cups, if @at.x < cup_x { :shortfall } else { :overshoot })
    :dripping => @outside(cups, :dribble)
    :running_over => @outside([], :overflow)
  }
}

pub spec fn Drop.is_dribbling(self) -> Bool { @course is :clinging(_) | :dripping }

pub spec fn Drop.is_thrown(self) -> Bool { @course is :thrown(_) }

spec fn Drop.stain_x(self) -> Int { @fallen().at.x.round().to_int_clamped() }

spec fn Drop.enters(self, cup: Cup) -> Bool {
  next = @fallen().at
  @at.y < cup.rim_y() and not (next.y < cup.rim_y()) and (next.x - cup.x).abs() <= cup.style.mouth
}

// Whether this drop reaches the cloth in the next tick, as this kind of spill.
pub spec fn Drop.lands_as(self, source: Spill) -> Bool {
  @fallen().at.y >= 0.0 and match source {
    :dribble => @course is :dripping
    :shortfall => @course is :thrown(cup_x) and @at.x < cup_x
    :overshoot => @course is :thrown(cup_x) and not (@at.x < cup_x)
    :overflow => @course is :running_over
  }
}

// A drop keeps the reason that it would be spilled for, unless it falls into a cup.
spec fn may_follow(was: Course, now: Course) -> Bool {
  match was {
    :clinging(_) => now is :clinging(_) | :dripping
    :thrown(_) | :dripping => identical(now, was) or now is :in_cup(_)
    :in_cup(_) | :running_over => identical(now, was)
  }
}

fn Drop.crept(self, pot: Pot, progress: F64) -> Drop {
  if progress >= dripping_point {
    // Drips scatter a little, by their numbers and not by chance, so that a pour can be repeated.
    return Drop { ..self, course: :dripping, velocity: Vector(-F64(@number * 7 % 11) * 4.0, 0.0) }
  }

  rate = if progress < 1.0 { lip_progress_a_second } else { underside_progress_a_second }
  further = progress + rate * tick_seconds
  Drop { ..self, course: :clinging(further), at: clinging_position(pot, further) }
}

fn Drop.fallen(self) -> Drop {
  velocity = @velocity + Vector(0.0, gravity * tick_seconds)
  Drop { ..self, velocity, at: @at + velocity * tick_seconds }
}

fn Drop.inside(self, cup: Cup, index: Size) -> Fate {
  if @at.y >= cup.surface_y() { return :caught(index) }
  room = cup.half_width_at(@at.y)
  :airborne(Drop { ..self, at: Vector(@at.x.clamp(cup.x - room, cup.x + room), @at.y) })
}

// Any cup catches what falls into its mouth, and stops what hits its side.
fn Drop.outside(self, cups: [Cup], source: Spill) -> Fate {
  var next = @fallen()
  if next.at.y >= 0.0 { return :landed(next.at.x.round().to_int_clamped(), source) }

  for index, cup in cups {
    invariant if @course is :thrown(_) | :dripping {
      if next.course is :in_cup(entered) {
        entered < index and @enters(cups[entered])
      } else {
        every passed in cups[..index] { not @enters(passed) }
      }
    }

    if next.at.y < cup.rim_y() { continue }
    distance = (next.at.x - cup.x).abs()
    if @at.y < cup.rim_y() and distance <= cup.style.mouth {
      next.course = :in_cup(index)
    } else if distance <= cup.half_width_at(next.at.y) + cup_wall {
      next.velocity.x = 0.0
    }
  }

  :airborne(next)
}
