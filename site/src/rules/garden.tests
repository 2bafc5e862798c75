import json
import ./samples { flutes, shaped }

test "a sown seed sprouts overnight, with the next number" {
  var garden = flutes([(0, 400), (1, 400)])
  garden.clear(1)
  garden.sow_wild(1, :horn)
  expect garden.reed_at(1) is none
  garden.pass_night(0)
  expect garden.reed_at(1) == Reed(2, Seed.wild(:horn))
}

test "seeds that sprout in one night get different numbers" {
  var garden = flutes([(7, 400)])
  for place in [0, 19] { garden.sow_wild(place, :horn) }
  garden.pass_night(0)
  expect garden.reeds().map(((place, plant)) => (place, plant.number)) == [(0, 1), (7, 0), (19, 2)]
}

test "nothing can be sown in a plot that's taken" {
  var garden = flutes([(0, 400)], age: 14)
  expect garden.save_seed(0, 0, 1)
  garden.sow_wild(1, :horn)
  before = copy garden
  for place in [0, 1] {
    garden.sow_wild(place, :shiver)
    garden.sow_saved(place, before.tin[0])
  }

  expect garden == before
}

test "seed comes from neighbors that are in seed" {
  var garden = flutes([(4, 400), (5, 400), (8, 400)], age: 13)
  expect not garden.save_seed(4, 8, 1)
  garden.pass_night(0)
  expect not garden.save_seed(4, 5, 1) and not garden.save_seed(4, 3, 1)
  expect garden.save_seed(4, 8, 1)
  expect garden.tin.map(seed => seed.origin) == [:crossed(0, 2)]
}

test "a saved seed is sown once, and its reed has its wall" {
  var garden = flutes([(0, 400)], age: 14)
  expect garden.save_seed(0, 0, 1)
  seed = copy garden.tin[0]
  garden.sow_saved(1, seed)
  garden.sow_saved(2, seed)
  garden.pass_night(0)
  expect garden.reed_at(1)?.seed == seed
  expect garden.plots[2] is :bare and garden.tin.is_empty()
}

test "the tin holds twelve seeds" {
  var garden = flutes([(0, 400)], age: 14)
  for luck in 0..12 { expect garden.save_seed(0, 0, luck) }
  expect not garden.save_seed(0, 0, 12)
  expect garden.discard_seed(copy garden.tin[3], 3)
  expect garden.save_seed(0, 0, 12)
}

fn holes_in_a_season(thickness: wall.Gene) -> Int {
  seed = Seed { wall: wall.Wall { ..Wild.flute.wall, thickness }, origin: :gift }
  var reeds = List<(Place, Reed)>()
  for place in 0..plot_count { reeds.push((place, Reed(place, seed, length: 900))) }
  var garden = Garden(reeds)
  for night in 0..reed.dry_age { garden.pass_night(night) }
  garden.reeds().sum(((_, plant)) => plant.holes.size)
}

test "beetles prefer thin walls" { expect holes_in_a_season(0) > 2 * holes_in_a_season(100) > 0 }

// The heights of the holes that beetles bore in 20,000 nights, each on a new stem a meter long.
fn first_holes(thickness: wall.Gene) -> List<Int> {
  var reeds = List<(Place, Reed)>(), heights = List<Int>()
  for place in 0..plot_count { reeds.push((place, shaped(1000, 50, thickness, age: 25))) }
  for luck in 0..1000 {
    var garden = Garden(reeds)
    garden.pass_night(luck)
    for (_, plant) in garden.reeds() { heights.extend(plant.holes.map(hole => hole.height)) }
  }

  heights
}

test "beetles come as often, and bore as high, as the figures say" {
  thin = first_holes(0)
  expect thin.min() == 300 and thin.max() == 850

  // Chance alone strays this far, three standard deviations, once in 370 tries.
  expect (thin.size - 1000).abs() <= 92
  expect (first_holes(50).size - 600).abs() <= 72
  expect (first_holes(100).size - 200).abs() <= 42
}

test "no night passes until every ready reed is pinched, cut down or let go" {
  var garden = flutes([(0, 305), (1, 305), (2, 305), (3, 305)])
  for place in 0..3 { garden.set_aim(place, 346) }
  garden.sow_wild(4, :horn)
  for luck in 0..3 { garden.pass_night(luck) }
  expect garden.ready_reeds().map(((place, _)) => place) == [0, 1, 2]
  for place in 0..3 {
    garden.pass_night(0)
    expect garden.day == 1 and garden.reed_at(3)?.length() == 309
    match place {
      0 => garden.pinch(place)
      1 => garden.clear(place)
      else => garden.drop_aim(place)
    }
  }

  garden.pass_night(0)
  expect garden.day == 2
    and garden.reeds().map(((_, plant)) => plant.length()) == [346, 351, 313, 162]
}

test "a forecast counts an aimed reed's water, and takes it that it's pinched on time" {
  var garden = flutes([(0, 305), (1, 336)])
  garden.set_aim(0, 346)

  // The dew takes the other reed to 341, 346 and 351.
  deepest =
    [0, 1, 3].map(nights => garden.deepest_after(nights).map(it => (it.number, it.length())))
  expect deepest == [some((1, 336)), some((0, 346)), some((1, 351))]
}

test "beetles bore an aimed reed as they do one that's watered by hand" {
  var aimed = flutes([(0, 305)]), by_hand = copy aimed, bored = 0
  aimed.set_aim(0, 346)
  by_hand.pour(0, 8)
  for luck in 0..300 {
    var first = copy aimed, second = copy by_hand
    first.pass_night(luck)
    second.pass_night(luck)
    first.drop_aim(0)
    expect first == second
    bored += first.reeds().sum(((_, plant)) => plant.holes.size)
  }

  expect bored > 0
}

test "a reed isn't trimmed if it has been trimmed, replaced or cut since it was seen" {
  var garden = flutes([(0, 400), (1, 400)], age: 42)
  seen = garden.reed_at(0) else never
  for place in [0, 0, 1, 2] { garden.trim(place, seen, :coarse) }
  expect garden.reeds().map(((_, plant)) => plant.length()) == [376, 386]
}

type Corner = Int where 0 <= it <= 1

type Step =
  | sow(Corner, Wild)
  | pour(Corner, Water)
  | aim(Corner, sips: u8)
  | drop_aim(Corner)
  | pinch(Corner)
  | cross(Corner, Corner)
  | clear(Corner)
  | nights(reed.Age)

test "whatever is done to a garden, it can be saved and read back" (steps: List<Step>) {
  var garden = flutes([(0, 400)])
  for luck, step in steps {
    match step {
      :sow(place, kind) => garden.sow_wild(place, kind)
      :pour(place, sips) => garden.pour(place, sips)
      :aim(place, sips) => if garden.reed_at(place) is some(plant) {
        var length = plant.green_length
        for _ in 0..sips { length = min(length + length / 64, 1400) }
        garden.set_aim(place, length)
      }
      :drop_aim(place) => garden.drop_aim(place)
      :pinch(place) => garden.pinch(place)
      :cross(mother, father) => _ = garden.save_seed(mother, father, luck)
      :clear(place) => garden.clear(place)
      :nights(count) => for night in 0..count { garden.pass_night(luck * 100 + night) }
    }
  }

  expect json.try_decode<Garden>(json.encode(garden)) == garden
}
