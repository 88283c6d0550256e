// One pot's test: the potter carries it along a row of cups, and the player pours.
import ./cloth
import ./cup { Cup }
import ./drop { clinging_to, thrown_from }
import ./pot { Pot, tick_seconds }
import ./score { cup_points, full_marks, is_filled, pot_points }
import ./spout { Spout }
import ./tea { Tea }

const pot_drops = 1850

// The potter holds the pot this far back from the middle of each cup.
const standoff = 106.0
const admiring_ticks = 70
const moving_ticks = 90

// A cup is `settling` from when it's finished until its last drops have landed.
pub type Stage = pouring | settling | admiring(ticks: Int) | moving(ticks: Int) | over

pub type Round {
  pub readonly tea: Tea,
  pub readonly pot: Pot,
  pub readonly cup_index: Size = 0,
  pub readonly stage: Stage = :pouring,
  in_pot_on_arrival: Int = pot_drops,
  // These carry fractions of a drop from one tick to the next.
  drops_due: F64 = 0.0,
  cling_due: Int = 0,
}
  claim 0 <= @cling_due < 100
  claim @cup_index < @tea.cups.size
  claim every method { @tea.keeps(old @tea) }
  // However a cup is finished, it isn't judged or left while any tea is in the air.
  claim every method {
    if old @stage is :pouring | :settling {
      @cup_index == old @cup_index and (@stage is :pouring | :settling or @tea.air.is_empty())
    }
  }

pub fn Round.new(spout: Spout, take cups: List<Cup>) -> Round {
  claim result.pot.spout == spout
  claim result.tea.in_pot == 1850
    and result.tea.air.is_empty()
    and result.tea.cloth.stains.is_empty()
  claim identical(result.tea.cups, old cups) and result.cup_index == 0
  claim result.stage == :pouring and result.is_upright_and_full()

  Round { pot: Pot(spout, cups[0].x - standoff), tea: Tea(pot_drops, cups) }
}

pub fn Round.cup(self) -> Cup { @tea.cups[@cup_index] }

// Whether the pot rests upright and no tea has left it, which is when it can be practiced with.
pub fn Round.is_upright_and_full(self) -> Bool {
  @pot.tilt == 0.0 and @pot.has_stopped() and @tea.in_pot == pot_drops
}

// Whether no tea is on its way. The pot may be tilted, and have any amount left.
pub fn Round.is_still(self) -> Bool { @pot.has_stopped() and @tea.air.is_empty() }

// How many drops have left the pot at this cup, wherever they ended up.
pub fn Round.poured_here(self) -> Int { @in_pot_on_arrival - @tea.in_pot }

// The cups that have had their verdict.
pub fn Round.served(self) -> [Cup] {
  match @stage {
    :pouring | :settling => @tea.cups[..@cup_index]
    :admiring(_) | :moving(_) => @tea.cups[..@cup_index + 1]
    :over => @tea.cups[..]
  }
}

pub fn Round.points(self) -> Int {
  // Only served cups count, and every kind of spill costs a point a drop.
  claim result == max(@served().sum(cup_points) - @tea.cloth.soaked(), 0)

  pot_points(@served(), @tea.cloth.drops())
}

// An empty cup can't be served, so a second press doesn't skip the next one.
pub fn Round.can_serve(self) -> Bool { @stage == :pouring and @cup().drops > 0 }

// Leaves the cup short of its line, and goes on to the next.
pub fn Round.serve(edit self) {
  claim identical(@tea, old @tea) and identical(@pot, old @pot)

  if @can_serve() { @stage = :settling }
}

// The tick

pub fn Round.tick(edit self, is_held: Bool) {
  claim @pot.spout == old @pot.spout

  // Dribbles come only from the share that clings at this speed, and shortfalls and overshoots only
  // from the rest.
  claim @excess_clung(old self) <= 0 and @excess_thrown(old self) <= 0

  // A cup is finished just when the pot is empty, or the player has let go with it near or over its
  // line.
  claim if old @stage == :pouring {
    is_finished = @tea.in_pot == 0 or (not is_held and @cup().drops >= @cup().line - 5)
    @stage == (if is_finished { :settling } else { :pouring })
  }

  // It isn't judged while any tea is in the air.
  claim if old @stage == :settling and @stage != :settling { @tea.air.is_empty() }

  // The page goes on ticking behind a review, whose figures mustn't change.
  claim if old @stage == :over { @stage == :over and identical(@tea, old @tea) }

  @pot.swing(is_held and @stage == :pouring, @tea.in_pot)

  // A pot that was put down in mid-pour still has tea at its lip, and keeps it.
  if @stage == :over { return }
  @release_drops()
  @tea.fall(@pot)
  @stage = @next_stage(is_held)
  if @stage is :moving(ticks) { @carry_pot(ticks) }
}

fn Round.next_stage(self, is_held: Bool) -> Stage {
  is_pot_empty = @tea.in_pot == 0
  match @stage {
    :pouring if is_pot_empty or (is_filled(@cup()) and not is_held) => :settling
    :settling if @is_still() => :admiring(0)
    :admiring(ticks) if ticks < admiring_ticks => :admiring(ticks + 1)
    :admiring(_) if is_pot_empty or @cup_index == @tea.cups.size - 1 => :over
    :admiring(_) => :moving(0)
    :moving(ticks) => :moving(ticks + 1)
    else => @stage
  }
}

fn Round.carry_pot(edit self, ticks: Int) {
  proved require @stage is :moving(_)

  (from, to) = (@cup().x, @tea.cups[@cup_index + 1].x)
  share = F64(ticks) / F64(moving_ticks)
  @pot.x = from + (to - from) * share * share * (3.0 - 2.0 * share) - standoff
  if ticks == moving_ticks {
    @cup_index += 1
    @in_pot_on_arrival = @tea.in_pot
    @stage = :pouring
  }
}

// A tick in which the potter waits at a served cup, and only lets the pot swing upright.
pub fn Round.linger(edit self) {
  claim identical(@tea, old @tea) and @stage == old @stage and @cup_index == old @cup_index
  claim @pot.spout == old @pot.spout

  @pot.swing(false, @tea.in_pot)
}

// How many drops the cup would end up with, if the button were let go now.
pub fn Round.forecast(self) -> Int {
  var future = copy self
  while not future.is_still() { future.tick(false) }
  future.tea.cups[@cup_index].drops
}

// The share that clings

// Sends one tick's tea over the lip.
fn Round.release_drops(edit self) {
  claim identical(@pot, old @pot) and @stage == old @stage

  // Just the lip's share of it clings, and the rest is thrown.
  claim @excess_clung(old self) == 0 and @excess_thrown(old self) == 0

  @drops_due += @pot.drops_a_second() * tick_seconds
  while @drops_due >= 1.0 {
    invariant @tea.keeps(old @tea) and identical(@pot, old @pot)
    invariant @excess_clung(old self) == 0 and @excess_thrown(old self) == 0

    @drops_due -= 1.0
    if @tea.in_pot > 0 { @release_drop() }
  }
}

// Clinging drops are spread evenly among the others, in the share that the lip decides.
fn Round.release_drop(edit self) {
  // A thrown drop is short or over by the cup that's being filled.
  claim every drop in @tea.air[(old @tea.air.size)..] {
    if drop.course is :thrown(cup_x) { identical(cup_x, @cup().x) }
  }

  @cling_due += @pot.cling_percent()
  number = @tea.brewed - @tea.in_pot
  if @cling_due >= 100 {
    @cling_due -= 100
    @tea.pour(clinging_to(@pot, number))
  } else {
    @tea.pour(thrown_from(@pot, number, @cup().x))
  }
}

// How far the drops that have clung since `earlier` exceed the lip's share of those that were
// poured, in hundredths of a drop. The fraction that's carried to the next drop counts as having
// clung.
spec fn Round.excess_clung(self, earlier: Round) -> Int {
  share = (earlier.tea.in_pot - @tea.in_pot) * @pot.spout.cling_percent(@pot.speed())
  100 * (@tea.clung() - earlier.tea.clung()) + (@cling_due - earlier.cling_due) - share
}

spec fn Round.excess_thrown(self, earlier: Round) -> Int {
  rest = (earlier.tea.in_pot - @tea.in_pot) * (100 - @pot.spout.cling_percent(@pot.speed()))
  100 * (@tea.thrown() - earlier.tea.thrown()) - (@cling_due - earlier.cling_due) - rest
}

// Putting a pot down

// Whether the pot is past saving, and still has a cup with no verdict.
pub fn Round.can_put_down(self) -> Bool {
  claim result
    == (@served().size < @tea.cups.size
      and @tea.cloth.soaked()
        >= @served().sum(cup_points) + 100 * (@tea.cups.size - @served().size))

  to_come = @tea.cups.size - @served().size
  to_come > 0 and @tea.cloth.drops() >= @served().sum(cup_points) + full_marks * to_come
}

// Ends the round at once. No cup is judged while tea is in the air, so that lands first.
pub fn Round.put_down(edit self) {
  claim if old @can_put_down() {
    @stage == :over and @tea.air.is_empty()
  } else {
    identical(self, old self)
  }

  // Nothing more leaves the pot, so only tea that was in the air can change the cups or the cloth.
  claim @tea.in_pot == old @tea.in_pot and identical(@pot, old @pot)
  claim if old @tea.air.is_empty() { identical(@tea, old @tea) }
  claim if old @can_put_down() and @follows(old self) { @points() == 0 }

  if not @can_put_down() { return }
  while not @tea.air.is_empty() { @tea.fall(@pot) }
  @stage = :over
  proof a_pot_past_saving_never_scores(old self, self)
}

// Whatever else was poured or spilled since `earlier`, its served cups have had no more tea.
spec fn Round.follows(self, earlier: Round) -> Bool {
  @tea.keeps(earlier.tea)
    and @served().size >= earlier.served().size
    and every index, was in earlier.served() { @tea.cups[index].drops == was.drops }
}

// Nobody is asked to give up a pot that could still score, and the offer isn't taken back.
pub proof fn a_pot_past_saving_never_scores(offered: Round, later: Round) {
  claim if offered.can_put_down() and later.follows(offered) {
    later.points() == 0 and later.can_put_down() == (later.served().size < later.tea.cups.size)
  }

  if later.follows(offered) {
    cloth.a_cloth_never_dries(offered.tea.cloth, later.tea.cloth)
    score.each_further_cup_adds_at_most_100(offered.served(), later.served())
  }
}
