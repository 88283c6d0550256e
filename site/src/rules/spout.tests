test "the first spout's stream splits between speeds of 120 and 170" {
  expect [0, 120, 145, 169, 170].map(speed => Spout().cling_percent(speed)) == [100, 100, 50, 2, 0]
}

test "a pared lip lets go of a stream that the first one split" {
  expect Spout().cling_percent(155) == 30
  expect Spout().reshaped(:dribble).cling_percent(155) == 0
}

test "the same cure can be used after every round" (source: Spill) {
  var spout = Spout()
  for _ in 0..max_reshapings { spout = spout.reshaped(source) }
  expect spout.lip > 0 and spout.bore > 0
}
