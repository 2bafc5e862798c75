import ./samples { flutes, shaped }
import ./wall

// The places round plot 7, clockwise from the north.
const around: List<Place> = [2, 3, 8, 13, 12, 11, 6, 1]

fn thresholds(
  length: reed.Length,
  bore: wall.Gene,
  thickness: wall.Gene,
  age: reed.Age,
) -> (Int, Int) {
  plant = shaped(length, bore, thickness, age: age)
  (threshold(plant), hole_threshold(plant))
}

// These tables were worked out by hand from README.md's figures.
test thresholds {
  179, 13, 6, 0     => (16, 34)
  180, 13, 6, 0     => (17, 35)
  179, 14, 6, 0     => (17, 35)
  179, 13, 7, 0     => (17, 35)
  1400, 100, 100, 0 => (58, 76)
  650, 0, 0, 31     => (24, 42)
  650, 0, 0, 32     => (23, 41)
  600, 0, 0, 42     => (19, 37)
  160, 0, 0, 42     => (12, 30)
}

fn percent_taken(lead: Int, plots_between: Int) -> Int? {
  shelter(flutes([(3 - plots_between, 300 + lead), (4, 300)]), 4, :west)?.percent
}

test percent_taken {
  -1, 0   => none
  0, 0    => none
  1, 0    => 45
  5, 0    => 45
  6, 0    => 46
  179, 0  => 74
  180, 0  => 75
  1100, 0 => 75
  1100, 1 => 69
  1, 3    => 27
}

test "a tall reed shelters its neighbor from one direction only" (side: Direction) {
  garden = flutes([(7, 300), (around[Int(side)], 900)])
  for from in Direction.all {
    expect reaching(garden, 7, Wind { from, speed: 100 }) == if from == side { 25 } else { 100 }
    expect reaching(garden, around[Int(side)], Wind { from, speed: 100 }) == 100
  }
}

test "reeds of one height don't shelter each other" {
  expect shelter(flutes([(0, 500), (1, 500)]), 1, :west) is none
}

test "a small lead in height gives less shelter than a large one" {
  expect reaching(flutes([(0, 360), (1, 300)]), 1, Wind { from: :west, speed: 100 }) == 45
}

test "shelter fades with distance, and doesn't wrap round the bed's edge" {
  garden = flutes([(0, 900), (2, 300), (4, 300), (5, 200)])
  expect [2, 4].map(place => shelter(garden, place, :west)?.percent) == [69, 57]
  expect shelter(garden, 5, :west) is none
}

test "a tall reed further off gives more shelter than a near one that's barely taller" {
  garden = flutes([(0, 900), (1, 320), (2, 300)])
  expect shelter(garden, 2, :west) == Shelter { by: 0, percent: 69 }
}

test "gusts stay within a quarter of the wind, and a calm has none" (tenths: u16) {
  seconds = F64(tenths) / 10.0
  expect 45 <= Wind { from: :west, speed: 60 }.gusting(seconds).speed <= 75
  expect Wind { from: :west, speed: 0 }.gusting(seconds).speed == 0
}

test "a gust never turns the wind, at any strength" (steady: Wind, tenths: u16) {
  gust = steady.gusting(F64(tenths) / 10.0)
  expect gust.from == steady.from

  // A speed is rounded to a whole number, which can add a half.
  expect 4 * (gust.speed - steady.speed).abs() <= steady.speed + 2
}

expect Direction.north.turned(-1) == :northwest and Direction.northwest.turned(1) == :north
expect speed_text(5) == "0.5 m/s" and speed_text(120) == "12.0 m/s"
