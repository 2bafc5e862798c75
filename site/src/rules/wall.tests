import random

expect Wild.all.map(kind => kind.wall.tone_words())
  == ["mellow", "clear, hollow", "bright, brassy", "clear, fluttering, breathy"]

test "seeds of the same parents differ, and can take after either one" {
  var rng = random.new(1)
  flares = List.filled_by(200, _ => cross(Wild.hollow.wall, Wild.horn.wall, edit rng).flare)
  expect flares.any(flare => flare < 20) and flares.any(flare => flare > 70)
}

test "choosing the most ribbed seedling each time breeds ribs that no wild reed has" {
  var rng = random.new(2), best = Wild.shiver.wall
  for _ in 0..30 {
    child = cross(best, best, edit rng)
    if child.ribs > best.ribs { best = child }
  }

  expect best.ribs >= 95
}
