import ../samples { shaped }

test "drying shortens a thin wall more than a thick one" {
  expect Reed(0, Seed.wild(:shiver), length: 1000, age: dry_age).length() == 950
  expect Reed(0, Seed.wild(:horn), length: 1000, age: dry_age).length() == 975
}

fn length_of_a_meter(thickness: wall.Gene, age: Age) -> Int {
  shaped(1000, 50, thickness, age: age).length()
}

// This table was worked out by hand from README.md's figures.
test length_of_a_meter {
  0, 28   => 1000
  0, 29   => 996
  0, 35   => 970
  0, 41   => 945
  0, 42   => 940
  51, 42  => 965
  100, 29 => 1000
  100, 35 => 995
  100, 42 => 990
}

test "the narrowest bore adds 4 mm to a pipe, and the widest 16" {
  expect shaped(496, 0, 50).pitch() == 343_000 and shaped(484, 100, 50).pitch() == 343_000
}
