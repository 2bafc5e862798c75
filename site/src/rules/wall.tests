import random

expect Wild.all.map(kind => kind.wall.tone_words())
  == ["mellow", "clear, hollow", "bright, brassy", "clear, fluttering, breathy"]

test "seeds of the same parents differ, and can take after either one" {
  var rng = random.new(1)
  flares = List.filled_by(200, _ => cross(Wild.hollow.wall, Wild.horn.wall, edit rng).flare)
  expect flares.any(flare => flare < 20) and flares.any(flare => flare > 70)
}

test "each gene of a seedling can be anywhere from 8 below its parents' to 8 above" {
  var rng = random.new(3)
  mother = Wall { bore: 20, flare: 50, ribs: 3, thickness: 99 }
  father = Wall { bore: 30, flare: 40, ribs: 3, thickness: 70 }
  brood = List.filled_by(1000, _ => cross(mother, father, edit rng))
  genes = [
    brood.map(child => Int(child.bore)),
    brood.map(child => Int(child.flare)),
    brood.map(child => Int(child.ribs)),
    brood.map(child => Int(child.thickness)),
  ]
  expect genes.map(gene => (gene.min() else 0, gene.max() else 0, Set.of(gene).size))
    == [(12, 38, 27), (32, 58, 27), (0, 11, 12), (62, 100, 39)]
}

test "choosing the most ribbed seedling each time breeds ribs that no wild reed has" {
  var rng = random.new(2), best = Wild.shiver.wall
  for _ in 0..30 {
    child = cross(best, best, edit rng)
    if child.ribs > best.ribs { best = child }
  }

  expect best.ribs >= 95
}
