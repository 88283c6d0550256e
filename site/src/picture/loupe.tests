import ../rules/pot { Pot }
import ../rules/spout { Spout }

fn caption_at(speed: Int) -> Text {
  var pot = Pot(Spout(), 0.0)
  while pot.speed() < speed { pot.swing(true, 1800) }
  state_of(pot).0
}

expect [0, 60, 170].map(caption_at) == ["The lip", "100% clinging", "Running clear"]

// The first lip holds 2 in a hundred for each unit of speed under 170.
test "the caption gives the share that clings while the stream splits" {
  var pot = Pot(Spout(), 0.0)
  while pot.speed() < 150 { pot.swing(true, 1800) }
  expect pot.speed() < 155 and state_of(pot).0 == "{2 * (170 - pot.speed())}% clinging"
}
