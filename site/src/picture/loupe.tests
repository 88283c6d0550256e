import ../rules/pot { Pot }
import ../rules/spout { Spout }

fn caption_at(speed: Int) -> Text {
  var pot = Pot(Spout(), 0.0)
  while pot.speed() < speed { pot.swing(true, 1800) }
  state_of(pot).0
}

expect [0, 60, 170].map(caption_at) == ["The lip", "100% clinging", "Running clear"]
