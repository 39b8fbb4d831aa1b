test "a squeeze along one axis counts in full, whichever axis it is" {
  sideways = Compression.of_movement(vec2(-0.25, 0), vec2(0, 0))
  upright = Compression.of_movement(vec2(0, 0), vec2(0, -0.25))
  expect sideways.greatest() == 0.25 and sideways.least() == 0.0
  expect upright.greatest() == 0.25 and upright.least() == 0.0
  expect sideways.uneven == -upright.uneven
}

test "shear squeezes one diagonal and stretches the other" {
  sheared = Compression.of_movement(vec2(0, 0.5), vec2(0, 0))
  expect sheared.greatest() == 0.25 and sheared.least() == -0.25
}

test "skin that only turns, or is only stretched, doesn't buckle" {
  expect not Compression.of_movement(vec2(0, 0.5), vec2(-0.5, 0)).buckles()
  expect not Compression.of_movement(vec2(0.5, 0), vec2(0, 0.1)).buckles()
}

test "the limit has to be passed, and not just reached" {
  expect not Compression { even: 0.04 }.buckles()
  expect Compression { even: 0.0401 }.buckles()
}
