// Reeds and gardens for any test to start from.
import random
import ./bed { Place, plot_count }
import ./garden { Garden }
import ./reed { Age, Length, Reed, Seed }
import ./wall { Gene, Wall }

// A marsh flute's bore is 23 mm wide, and its joints are 137 mm apart.
pub fn flute(length: Length, number: Size = 0, age: Age = 0) -> Reed {
  Reed(number, Seed.wild(:flute), length: length, age: age)
}

// A reed with the two genes that its figures depend on.
pub fn shaped(length: Length, bore: Gene, thickness: Gene, age: Age = 0) -> Reed {
  seed = Seed { wall: Wall { bore, flare: 33, ribs: 66, thickness }, origin: :gift }
  Reed(0, seed, length: length, age: age)
}

// A flute that finished growing by itself at this length, got one hole, and has dried.
pub fn dry_holed_flute(length: Length, height: Int) -> Reed {
  var plant = flute(length, age: reed.grown_age)
  plant.bore_hole(height)
  plant.after_nights(reed.dry_age)
}

pub fn dry_pinched_flute(length: Length) -> Reed {
  var plant = flute(length)
  plant.pinch()
  plant.after_nights(reed.dry_age)
}

// A garden of marsh flutes, each given by its place and length, and numbered in that order.
pub fn flutes(stems: [(Place, Length)], age: Age = 0) -> Garden {
  var reeds = List<(Place, Reed)>()
  for number, (place, length) in stems {
    reeds.push((place, flute(length, number: number, age: age)))
  }

  Garden(reeds)
}

// A bed of unlike reeds, from nearly bare to full, with open and waxed holes. A generated list of
// reeds is seldom that crowded.
pub fn thicket(luck: Int) -> Garden {
  var rng = random.new(luck), reeds = List<(Place, Reed)>()
  crowding = rng.between(1, 5)
  for place in 0..plot_count {
    if rng.below(5) >= crowding { continue }
    genes = List.filled_by(4, _ => rng.between(0, 100))
    wall = Wall { bore: genes[0], flare: genes[1], ribs: genes[2], thickness: genes[3] }
    var plant = Reed(place, Seed { wall, origin: :gift }, length: rng.between(160, 1400))
    for _ in 0..4 { plant.bore_hole(rng.between(120, plant.green_length)) }
    plant.set_wax(rng.below(6), true)
    if rng.chance(0.5) { plant.pinch() }
    reeds.push((place, plant.after_nights(rng.below(50))))
  }

  Garden(reeds)
}

// A flute that's ready to pinch in each of the first `count` plots, with names such as "Comfrey 2".
pub fn ready_flutes(count: Int) -> Garden {
  var reeds = List<(Place, Reed)>()
  for place in 0..count {
    var plant = flute(400, number: 40 + place)
    plant.set_aim(400)
    reeds.push((place, plant))
  }

  Garden(reeds)
}
