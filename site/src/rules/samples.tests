// Reeds and gardens for any test to start from.
import random
import ./bed { Place, plot_count }
import ./garden { Garden }
import ./reed { Age, Length, Reed, Seed }
import ./wall { Gene, Wall, Wild }

// A marsh flute's bore is 23 mm wide, and its joints are 137 mm apart.
pub fn flute(length: Length, number: Size = 0, age: Age = 0) -> Reed {
  Reed(number, Seed.wild(:flute), length: length, age: age)
}

// A reed with the two genes that its figures depend on.
pub fn shaped(length: Length, bore: Gene, thickness: Gene, age: Age = 0) -> Reed {
  seed = Seed { wall: Wall { bore, flare: 33, ribs: 66, thickness }, origin: :gift }
  Reed(0, seed, length: length, age: age)
}

// A flute that finished growing by itself at this length, got one hole, and has dried.
pub fn dry_holed_flute(length: Length, height: Int) -> Reed {
  var plant = flute(length, age: reed.grown_age)
  plant.bore_hole(height)
  plant.after_nights(reed.dry_age)
}

pub fn dry_pinched_flute(length: Length) -> Reed {
  var plant = flute(length)
  plant.pinch()
  plant.after_nights(reed.dry_age)
}

// A garden of marsh flutes, each given by its place and length, and numbered in that order.
pub fn flutes(stems: [(Place, Length)], age: Age = 0) -> Garden {
  var reeds = List<(Place, Reed)>()
  for number, (place, length) in stems {
    reeds.push((place, flute(length, number: number, age: age)))
  }

  Garden(reeds)
}

// A bed of unlike reeds, from nearly bare to full, with open and waxed holes. A generated list of
// reeds is seldom that crowded.
pub fn thicket(luck: Int) -> Garden {
  var rng = random.new(luck), reeds = List<(Place, Reed)>()
  crowding = rng.between(1, 5)
  for place in 0..plot_count {
    if rng.below(5) >= crowding { continue }
    genes = List.filled_by(4, _ => rng.between(0, 100))
    wall = Wall { bore: genes[0], flare: genes[1], ribs: genes[2], thickness: genes[3] }
    var plant = Reed(place, Seed { wall, origin: :gift }, length: rng.between(160, 1400))
    for _ in 0..4 { plant.bore_hole(rng.between(120, plant.green_length)) }
    plant.set_wax(rng.below(6), true)
    if rng.chance(0.5) { plant.pinch() }
    reeds.push((place, plant.after_nights(rng.below(50))))
  }

  Garden(reeds)
}

// A flute that's ready to pinch in each of the first `count` plots, with names such as "Comfrey 2".
pub fn ready_flutes(count: Int) -> Garden {
  var reeds = List<(Place, Reed)>()
  for place in 0..count {
    var plant = flute(400, number: 40 + place)
    plant.set_aim(400)
    reeds.push((place, plant))
  }

  Garden(reeds)
}

// Every plot has a reed that's growing, in seed and twice holed, and the tin has two seeds.
pub fn full_bed() -> Garden {
  var reeds = List<(Place, Reed)>()
  for place in 0..plot_count {
    var plant = Reed(place, Seed.wild(Wild.all[place % 4]), length: 500 + 10 * place, age: 14)
    for height in [200, 300] { plant.bore_hole(height) }
    reeds.push((place, plant))
  }

  var full = Garden(reeds)
  for kind in [Wild.horn, :shiver] { _ = full.accept_gift(kind.wall) }
  full
}

// A garden as the page wrote it when it kept it in `:local`.
pub fn earlier_save() -> Text {
  sown =
    `{"sown":{"wall":{"bore":22,"flare":80,"ribs":20,"thickness":70},"origin":{"wild":"horn"}}}`
  flute_seed = `{"wall":{"bore":75,"flare":45,"ribs":15,"thickness":55},"origin":{"wild":"flute"}}`
  teal = `{"standing":{"number":3,"seed":`
    + flute_seed
    + `,"green_length":487,"age":14,"water":0,`
    + `"is_pinched":true,"holes":[{"height":237,"is_waxed":true}]}}`
  tin = `[{"wall":{"bore":78,"flare":45,"ribs":16,"thickness":53},"origin":{"crossed":[3,3]}}]`
  plots = "[{sown},{`"bare",`.repeat(15)}{teal}{`,"bare"`.repeat(3)}]"
  `{"plots":` + plots + `,"tin":` + tin + `,"day":9,"next_number":4}`
}
