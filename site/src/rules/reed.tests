import ./samples { flute, shaped }

test "a reed grows for three weeks, rests for one and dries for two" {
  stages = [0, 20, 21, 28, 29, 41, 42, 500].map(age => flute(200).after_nights(age).stage())
  expect stages == [:growing, :growing, :resting, :resting, :drying, :drying, :dry, :dry]
  expect not flute(200, age: 13).is_in_seed() and flute(200, age: 14).is_in_seed()
}

fn joints_of(length: Length, bore: wall.Gene, age: Age) -> Int {
  shaped(length, bore, 0, age: age).joints()
}

// This table was worked out by hand from README.md's figures.
test joints_of {
  160, 100, 0  => 1
  299, 1, 0    => 2
  300, 1, 0    => 3
  300, 2, 0    => 2
  300, 0, 42   => 3
  1349, 100, 0 => 8
  1350, 100, 0 => 9
  1400, 0, 42  => 14
}
