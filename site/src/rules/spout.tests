test "the first spout's stream splits between speeds of 120 and 170" {
  expect [0, 120, 145, 169, 170].map(speed => Spout().cling_percent(speed)) == [100, 100, 50, 2, 0]
}

test "a pared lip lets go of a stream that the first one split" {
  expect Spout().cling_percent(155) == 30
  expect Spout().reshaped(:dribble).cling_percent(155) == 0
}

test "the same cure can be used after every round" (source: Spill) {
  var spout = Spout()
  for _ in 0..max_reshapings { spout = spout.reshaped(source) }
  expect spout.lip > 0 and spout.bore > 0
}

fn first_spout_cured_of(source: Spill) -> (Int, Int, Int, Int) {
  spout = Spout().reshaped(source)
  (spout.lip, spout.bore, spout.droop, spout.reach)
}

// The first spout has a lip of 90 and a bore of 20, with no droop or reach.
test first_spout_cured_of {
  :dribble   => (54, 22, 0, -7)
  :shortfall => (90, 18, 0, 14)
  :overshoot => (90, 20, 6, 0)
  :overflow  => (94, 17, 0, 0)
}
