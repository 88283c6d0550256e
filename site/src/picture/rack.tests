import ./helpers { Height, Width, review_shot, shows }

// From its middle, a pot reaches 135 up to its knob, and under 250 to the tip of any spout. A score
// of 500 is 44 pixels wide in a wide font.
fn shows_the_rack(shot: Camera) -> Bool {
  pot = Vector(500.0, 270.0) * pot_scale * shot.zoom
  [0, pot_count - 1].all(index => {
    shows(shot, shot.to_pixels(center_of(index)), pot)
      and shows(shot, points_at(shot, index), Vector(44.0, 22.0))
  })
}

test "a review shows every pot whole, with its score" (width: Width, height: Height) {
  expect shows_the_rack(review_shot(width, height))
}

test "so does a low picture, at each size near where its scores move above the pots" {
  for width in [360, 479, 480, 667, 779, 780, 781, 844, 1366] {
    for height in 176..400 { expect shows_the_rack(review_shot(width, height)) }
  }
}
