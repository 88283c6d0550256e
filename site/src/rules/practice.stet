// Practice with one pot. It's a round like the test's, which stops after each cup and can be put
// back.
import ./cloth { Spill }
import ./lineup { Glaze, cups_for }
import ./pot { ticks_a_second }
import ./round { Round }
import ./score { cup_points }
import ./spout { Spout }

// A finished try: the round as it was at the verdict, and how long ago that was.
type Verdict { round: Round, ticks_ago: Int = 0 }

pub type Practice {
  pub readonly glaze: Glaze,
  pub readonly round: Round,
  // The round as it was at the first cup, and when the pot arrived at this one.
  start: Round,
  arrival: Round,
  verdict: Verdict? = none,
  // The best net at each cup, by its index.
  bests: Map<Int, Int> = Map(),
}
  claim share_pot_and_row(@start, @round)
    and share_pot_and_row(@arrival, @round)
    and @round.tea.cups.size == 5
  claim is_unjudged(@start) and is_unjudged(@arrival) and @arrival.cup_index == @round.cup_index
  claim if @verdict is none { is_unjudged(@round) }
  // Tea's own claim puts each of these drops in the pot, in the air, in a cup or on the cloth.
  claim @round.tea.brewed == 1850
  // While the potter waits, nothing is in the air, and the tea is as it was judged.
  claim if @verdict is some(verdict) {
    identical(verdict.round.tea, @round.tea)
      and @round.tea.air.is_empty()
      and share_pot_and_row(verdict.round, @round)
  }
  // Only Again and Start over take back any tea or stain.
  claim every pub method except [again, start_over] { @round.tea.keeps(old @round.tea) }
  // What they go back to is left alone, so a try that's thrown away leaves nothing behind.
  claim every method { identical(@start, old @start) and @glaze == old @glaze }
  claim every pub method except [next_cup, start_over] { identical(@arrival, old @arrival) }
  claim every method except [tick] { identical(@bests, old @bests) }

spec fn share_pot_and_row(a: Round, b: Round) -> Bool {
  a.pot.spout == b.pot.spout and a.tea.brewed == b.tea.brewed and a.tea.cups.size == b.tea.cups.size
}

// The potter is neither admiring a cup nor leaving one.
spec fn is_unjudged(round: Round) -> Bool { round.stage is not :admiring(_) | :moving(_) }

pub fn Practice.new(glaze: Glaze, spout: Spout) -> Practice {
  claim identical(result.round, Round(spout, cups_for(glaze))) and result.glaze == glaze
  claim identical(result.start, result.round) and identical(result.arrival, result.round)
  claim result.verdict is none and result.bests.is_empty()

  start = Round(spout, cups_for(glaze))
  Practice { glaze, round: start, start, arrival: start }
}

// Whether the try is finished, so that nothing can be poured.
pub fn Practice.is_waiting(self) -> Bool { @verdict is not none }

// What this try has spilled, without the stains that were there when the pot arrived.
pub fn Practice.spilled(self, source: Spill) -> Int {
  claim result == @round.tea.cloth.soaked_by(source) - @arrival.tea.cloth.soaked_by(source)

  @round.tea.cloth.drops_from(source) - @arrival.tea.cloth.drops_from(source)
}

// An unfinished try has no net.
pub fn Practice.net(self) -> Int? {
  claim (result is none) == (@verdict is none)

  // It's the cup's points less the four figures that are shown for the try's spills.
  claim if result is some(net) {
    net
      == cup_points(@round.cup())
        - @spilled(:dribble)
        - @spilled(:shortfall)
        - @spilled(:overshoot)
        - @spilled(:overflow)
  }

  if not @is_waiting() { return none }
  cup_points(@round.cup()) - (@round.tea.cloth.drops() - @arrival.tea.cloth.drops())
}

pub fn Practice.best(self) -> Int? { @bests.get(@round.cup_index) }

pub fn Practice.has_next_cup(self) -> Bool {
  @round.cup_index < @round.tea.cups.size - 1 and @round.tea.in_pot > 0
}

// A try's figures stay up for a second, so that a late press can't skip them.
pub fn Practice.can_go_to_next_cup(self) -> Bool {
  claim result
    == (@verdict is some(verdict)
      and verdict.ticks_ago >= 120
      and @round.cup_index < 4
      and @round.tea.in_pot > 0)

  @verdict is some(verdict) and verdict.ticks_ago >= ticks_a_second and @has_next_cup()
}

pub fn Practice.tick(edit self, is_held: Bool) {
  // A try gets the test's own tick. Once it's finished, nothing pours.
  claim if old @is_waiting() {
    identical(@round.tea, old @round.tea) and @is_waiting()
  } else {
    identical(@round, ticked(old @round, is_held))
      and @is_waiting() == (@round.stage is :admiring(_))
  }

  // Only a try that has just been finished changes a best net, and only its own cup's.
  claim every cup: Int {
    was = (old @bests).get(cup)
    @bests.get(cup)
      == if cup == @round.cup_index and not old @is_waiting() and @net() is some(net) {
        some(max(net, was else net))
      } else {
        was
      }
  }

  if edit @verdict is some(verdict) {
    verdict.ticks_ago += 1
    @round.linger()
    return
  }

  @round.tick(is_held)
  if @round.stage is :admiring(_) { @verdict = Verdict { round: @round } }
  net = @net() else return
  @bests[@round.cup_index] = max(net, @best() else net)
}

spec fn ticked(round: Round, is_held: Bool) -> Round {
  var next = copy round
  next.tick(is_held)
  next
}

pub fn Practice.serve(edit self) { @round.serve() }

// This plays the ticks that the test has between two cups, from the verdict on, so it doesn't
// matter how long the potter waited. They're played at once, so that the next press counts in full.
pub fn Practice.next_cup(edit self) {
  claim if old @can_go_to_next_cup() {
    identical(@arrival, @round) and @verdict is none
  } else {
    identical(self, old self)
  }

  verdict = @verdict else return
  if not @can_go_to_next_cup() { return }

  var next = copy verdict.round
  while next.stage is :admiring(_) | :moving(_) { next.tick(false) }
  @arrive(next)
}

pub fn Practice.again(edit self) {
  claim identical(@round, old @arrival) and @verdict is none

  @arrive(@arrival)
}

pub fn Practice.start_over(edit self) {
  claim identical(@round, @start) and identical(@arrival, @start) and @verdict is none

  @arrive(@start)
}

fn Practice.arrive(edit self, take round: Round) {
  proved require share_pot_and_row(round, @round) and is_unjudged(round)

  @arrival = round
  @round = round
  @verdict = none
}
