import ./cloth { Spill }
import ./spout { Spout, max_reshapings }

// The spout after as many of these cures as a game has room for.
pub fn spout_after(cures: [Spill]) -> Spout {
  var spout = Spout()
  for cure in cures[..min(cures.size, max_reshapings)] { spout = spout.reshaped(cure) }
  spout
}
