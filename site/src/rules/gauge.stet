// What the gauge reads in practice. Speeds are in units a second.
import ./drop { miss_at }
import ./round { Round }
import ./spout { splitting_range }

// Every pot has the same scale, so that their marks can be compared. No stream is this fast.
pub const top_speed = 700

pub type Flow = stopped | clinging | clear

// The lip holds some of any tea that's slower than `mark`. The shading goes from `lands_from` up to
// `lands_below`.
pub data Reading { speed: Int, flow: Flow, mark: Int, lands_from: Int, lands_below: Int }

pub fn read(round: Round) -> Reading {
  // The lip holds some tea at just the speeds that are under the mark.
  claim every speed: Int {
    (round.pot.spout.cling_percent(speed) > 0) == (speed < result.mark)
  }

  claim result.speed == round.pot.speed()
  claim (result.flow == :clinging)
    == (round.pot.head > 0.0 and round.tea.in_pot > 0 and result.speed < result.mark)

  (pot, mouth) = (round.pot, round.cup().style.mouth)
  is_flowing = pot.head > 0.0 and round.tea.in_pot > 0
  flow: Flow = if not is_flowing {
    :stopped
  } else if pot.cling_percent() > 0 {
    :clinging
  } else {
    :clear
  }

  mark = pot.spout.breakaway_speed()

  // Tea that all clings never gets as far as the cup.
  lands_from = slowest_to_reach(round, -mouth, mark - splitting_range + 1)
  lands_below = slowest_to_reach(round, mouth, lands_from)
  Reading { speed: pot.speed(), flow, mark, lands_from, lands_below }
}

// The least speed from `least` up that carries tea this far past the cup's middle, or else the top
// of the scale.
fn slowest_to_reach(round: Round, distance: F64, least: Int) -> Int {
  var (low, high) = (least, top_speed)
  while low < high {
    speed = (low + high) / 2
    if miss_at(speed, round.pot, round.cup()) < distance { low = speed + 1 } else { high = speed }
  }

  low
}
