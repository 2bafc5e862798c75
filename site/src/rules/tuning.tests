import random
import ./samples { flutes, shaped }

test "a reed can be tuned to another that has stopped growing or has an aim, at its dry note" {
  var garden = flutes([(0, 305), (1, 305), (2, 305), (3, 487), (4, 1400)])
  garden.set_aim(0, 346)
  garden.set_aim(2, 422)
  garden.pinch(3)
  tuned = garden.reed_at(0) else never

  // They dry to 408 mm, 470 and 1353.
  expect roots_for(tuned, garden).map(root => (root.number, root.note))
    == [(2, 407_363), (3, 355_072), (4, 125_549)]
}

test "a tie goes to the shorter length" {
  // 787 mm dries to 12.4¢ above A3, and the next sip's 799 to 12.1¢ below it.
  plant = shaped(775, 75, 55, age: 20)
  expect offers(plant, :octave, fork).map(offer => (offer.length, offer.days)) == [(787, 1)]
}

test "the last sip, which the full length cuts short, is in reach once" {
  in_reach = shaped(1370, 75, 55).aims_in_reach()
  expect in_reach.map(aim => (aim.length, aim.days)) == [(1370, 0), (1391, 1), (1400, 1)]
}

test "a reed that has stopped growing is offered nothing" {
  expect Interval.all.all(
    interval => offers(shaped(305, 75, 55, age: 21), interval, fork).is_empty()
  )
}

// README.md's rules for offers, followed word for word. It shares no function with the page.
fn plain_offers(plant: Reed, ratio: F64, root: Pitch) -> List<Aim> {
  var in_reach = List<Aim>(), length = plant.green_length
  for sips in 0..=9 * (21 - plant.age) {
    dried = length * (1000 - (60 - plant.seed.wall.thickness / 2)) / 1000
    note = 343_000_000 / (2 * (dried + (8 + plant.seed.wall.bore / 5) * 3 / 5))
    in_reach.push(Aim { length, note, days: (sips + 8) / 9 })
    if length == 1400 { break }
    length = min(length + length / 64, 1400)
  }

  var found = List<Aim>()
  for octave in reverse -5..=5 {
    wanted = F64(root).log2() + ratio.log2() + F64(octave)
    misses = in_reach.map(
      aim => (((F64(aim.note).log2() - wanted) * 1200.0).abs().round().to_int_clamped(), aim)
    )
    (cents, nearest) = misses.min_by(((miss, aim)) => (miss, aim.length)) else never
    if cents <= 14 { found.push(nearest) }
  }

  found
}

const ratios: List<(Int, Int)> = [
  (1, 1), (9, 8), (6, 5), (5, 4), (4, 3), (11, 8), (3, 2), (8, 5), (5, 3), (7, 4), (15, 8),
]

// A growing reed of any shape, length and age.
fn drawn_reed(edit rng: random.Rng) -> Reed {
  length = rng.between(160, if rng.chance(0.5) { 300 } else { 1399 })
  shaped(length, rng.between(0, 100), rng.between(0, 100), age: rng.below(21))
}

test "the offers are those that a plain search finds" (luck: Int) {
  var rng = random.new(luck)
  (plant, root) = (drawn_reed(edit rng), rng.between(120_000, 1_120_000))
  expect Interval.all.map(interval => offers(plant, interval, root))
    == ratios.map(((over, under)) => plain_offers(plant, F64(over) / F64(under), root))
}

test "an offer that's taken comes on its day, and dries to its note, which is pure" {
  var rng = random.new(each(0..30))
  (plant, root) = (drawn_reed(edit rng), rng.between(120_000, 1_120_000))
  interval = Interval.all[rng.below(11)]
  for offer in offers(plant, interval, root) {
    var garden = Garden([(0, plant)])
    garden.pour(0, rng.between(0, 24))
    garden.set_aim(0, offer.length)
    while garden.reed_at(0)?.is_growing() == true and not garden.is_waiting() {
      garden.pass_night(rng.below(1000))
    }

    expect garden.day == offer.days
    garden.pinch(0)
    for _ in 0..reed.dry_age { garden.pass_night(rng.below(1000)) }
    expect garden.reed_at(0)?.pitch() == offer.note
    expect notes.harmony(offer.note, root).starts_with("pure {interval.label}")
  }
}
