import ./bed { Place }
import ./garden { Garden }
import ./reed { Age, Length, Reed, Seed }

// A garden of marsh flutes, each given by its place and length, and numbered in that order.
pub fn flutes(stems: [(Place, Length)], age: Age = 0) -> Garden {
  var reeds = List<(Place, Reed)>()
  for number, (place, length) in stems {
    reeds.push((place, Reed(number, Seed.wild(:flute), length: length, age: age)))
  }

  Garden(reeds)
}
