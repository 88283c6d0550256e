// Practice with one pot. It's a round like the test's, which stops after each cup and can be put
// back.
import ./cloth { Spill }
import ./lineup { Glaze, cups_for }
import ./pot { ticks_a_second }
import ./round { Round }
import ./score { cup_points }
import ./spout { Spout }

// A finished try: the round as it was at the verdict, and how long ago that was.
type Verdict { round: Round, ticks_ago: Int = 0 }

pub type Practice {
  pub readonly glaze: Glaze,
  pub readonly round: Round,
  // The round as it was at the first cup, and when the pot arrived at this one.
  start: Round,
  arrival: Round,
  verdict: Verdict? = none,
  // The best net at each cup, by its index.
  bests: Map<Int, Int> = Map(),
}

pub fn Practice.new(glaze: Glaze, spout: Spout) -> Practice {
  start = Round(spout, cups_for(glaze))
  Practice { glaze, round: start, start, arrival: start }
}

// Whether the try is finished, so that nothing can be poured.
pub fn Practice.is_waiting(self) -> Bool { @verdict is not none }

// What this try has spilled, without the stains that were there when the pot arrived.
pub fn Practice.spilled(self, source: Spill) -> Int {
  @round.tea.cloth.drops_from(source) - @arrival.tea.cloth.drops_from(source)
}

// An unfinished try has no net.
pub fn Practice.net(self) -> Int? {
  if not @is_waiting() { return none }
  cup_points(@round.cup()) - (@round.tea.cloth.drops() - @arrival.tea.cloth.drops())
}

pub fn Practice.best(self) -> Int? { @bests.get(@round.cup_index) }

pub fn Practice.has_next_cup(self) -> Bool {
  @round.cup_index < @round.tea.cups.size - 1 and @round.tea.in_pot > 0
}

// A try's figures stay up for a second, so that a late press can't skip them.
pub fn Practice.can_go_on(self) -> Bool {
  @verdict is some(verdict) and verdict.ticks_ago >= ticks_a_second and @has_next_cup()
}

pub fn Practice.tick(edit self, is_held: Bool) {
  if edit @verdict is some(verdict) {
    verdict.ticks_ago += 1
    @round.linger()
    return
  }

  @round.tick(is_held)
  if @round.stage is :admiring(_) { @verdict = Verdict { round: @round } }
  net = @net() else return
  @bests[@round.cup_index] = max(net, @best() else net)
}

pub fn Practice.serve(edit self) { @round.serve() }

// This plays the ticks that the test has between two cups, from the verdict on, so it doesn't
// matter how long the potter waited. They're played at once, so that the next press counts in full.
pub fn Practice.next_cup(edit self) {
  verdict = @verdict else return
  if not @can_go_on() { return }

  var next = copy verdict.round
  while next.stage is :admiring(_) | :moving(_) { next.tick(false) }
  @arrive(next)
}

pub fn Practice.again(edit self) { @arrive(@arrival) }

pub fn Practice.start_over(edit self) { @arrive(@start) }

fn Practice.arrive(edit self, take round: Round) {
  @arrival = round
  @round = round
  @verdict = none
}
