import ./bed { Place }
import ./garden { Garden }
import ./reed { Age, Length, Reed, Seed }
import ./wall { Gene, Wall }

// A reed with the two genes that its figures depend on.
pub fn shaped(length: Length, bore: Gene, thickness: Gene, age: Age = 0) -> Reed {
  seed = Seed { wall: Wall { bore, flare: 33, ribs: 66, thickness }, origin: :gift }
  Reed(0, seed, length: length, age: age)
}

// A garden of marsh flutes, each given by its place and length, and numbered in that order.
pub fn flutes(stems: [(Place, Length)], age: Age = 0) -> Garden {
  var reeds = List<(Place, Reed)>()
  for number, (place, length) in stems {
    reeds.push((place, Reed(number, Seed.wild(:flute), length: length, age: age)))
  }

  Garden(reeds)
}
