import ./chord { singers }
import ./notes
import ./wind { Direction, Wind }

test "each of the eight winds plays a different chord in the first garden" {
  chords = Direction.all.map(from => singers(chord.tones(garden(), Wind { from, speed: 55 })))
  expect Set.of(chords).size == 8
}

test "every reed in the first garden is in tune with the tallest" {
  root = garden().reed_at(2)?.pitch() else never
  expect garden()
    .reeds()
    .all(((_, plant)) => notes.harmony(plant.pitch(), root).starts_with("pure"))
}
