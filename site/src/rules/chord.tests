import ./samples { flute, flutes, thicket }

// The places of the reeds that sound.
pub fn singers(sounding: [Tone]) -> List<Place> {
  sounding.filter(tone => tone.hole is none).map(tone => tone.place)
}

fn west(speed: wind.Speed) -> Wind { Wind { from: :west, speed } }

// A flute of this length has a threshold of 14 + 16 + 7 + 5.
const long_flute = 987

test "the wind has to pass a reed's threshold, and not just meet it" {
  garden = flutes([(3, long_flute)])
  expect tones(garden, west(42)).is_empty()
  expect tones(garden, west(43)) == [Tone { place: 3, hole: none, pitch: 171_500, excess: 1 }]
}

test "opposite winds play different chords, until a gale reaches the sheltered reed too" {
  garden = flutes([(0, long_flute), (1, 300)])
  expect singers(tones(garden, west(60))) == [0]
  expect singers(tones(garden, Wind { from: :east, speed: 60 })) == [0, 1]
  expect singers(tones(garden, west(150))) == [0, 1]
}

test "a hole speaks in a stronger wind, unless it's waxed" {
  var plant = flute(long_flute)
  plant.bore_hole(487)
  var garden = Garden([(0, plant)])
  expect tones(garden, west(60)).map(tone => tone.pitch) == [171_500]
  expect tones(garden, west(61)).map(tone => tone.pitch) == [171_500, 343_000]
  garden.set_wax(0, 0, true)
  expect tones(garden, west(150)).map(tone => tone.pitch) == [171_500]
}

test "at every speed, the stem and each open hole sound once or not at all" {
  var plant = flute(long_flute)
  for height in [487, 237, 687] { plant.bore_hole(height) }
  plant.set_wax(each(0..3), true)
  open = plant.holes.map(hole => not hole.is_waxed)
  for speed in 0..=wind.max_speed {
    pitches = tones(Garden([(19, plant)]), west(speed)).map(tone => tone.pitch)
    var expected = List<Pitch>()
    if speed > 42 { expected.push(171_500) }
    for index, pitch in [343_000, 686_000, 245_000] {
      if speed > 60 and open[index] { expected.push(pitch) }
    }

    expect pitches == expected
  }
}

test "a dry stem sings, and a seed or a cut one doesn't" {
  var garden = flutes([(0, 400), (5, 400)], age: reed.dry_age)
  garden.sow_wild(10, :flute)
  garden.clear(5)
  expect singers(tones(garden, west(150))) == [0]
}

test "every stem and hole has its own number" {
  var numbers = List<Int>()
  for place in 0..plot_count {
    numbers.push(source_number(place, none))
    for hole in 0..reed.max_holes { numbers.push(source_number(place, hole)) }
  }

  expect numbers == List.filled_by(80, number => number) and source_count == 80
}

// From here on is a plain model, written from README.md's figures. It calls none of the rules, so
// that it can't share their mistakes.
fn model_dryness(plant: Reed) -> Int {
  if plant.age <= 28 { 0 } else { (plant.age - 28) * 100 / 14 }
}

fn model_height(plant: Reed, green: Int) -> Int {
  shrinking = (60 - plant.seed.wall.thickness / 2) * model_dryness(plant) / 100
  green * (1000 - shrinking) / 1000
}

fn model_pitch(plant: Reed, green: Int) -> Int {
  width = 8 + plant.seed.wall.bore / 5
  343_000_000 / (2 * (model_height(plant, green) + width * 3 / 5))
}

fn model_shelter(garden: Garden, place: Place, length: Int, from: wind.Direction) -> Int {
  name = from.name
  south = if name.starts_with("south") { 1 } else if name.starts_with("north") { -1 } else { 0 }
  east = if name.ends_with("east") { 1 } else if name.ends_with("west") { -1 } else { 0 }
  var row = place / 5 + south, column = place % 5 + east, between = 0, best = 0
  while 0 <= row < 4 and 0 <= column < 5 {
    if garden.plots[row * 5 + column] is :standing(other) {
      lead = model_height(other, other.green_length) - length
      if lead > 0 { best = max(best, min(45 + lead / 6, 75) - 6 * between) }
    }

    row += south
    column += east
    between += 1
  }

  best
}

fn model_tones(garden: Garden, blowing: Wind) -> List<Tone> {
  var found = List<Tone>()
  for place in 0..20 {
    :standing(plant) = garden.plots[place] else continue
    (wall, length) = (plant.seed.wall, model_height(plant, plant.green_length))
    speed = blowing.speed * (100 - model_shelter(garden, place, length, blowing.from)) / 100
    needed = 14 + length / 60 + wall.thickness / 7 + wall.bore / 14 - model_dryness(plant) / 25
    if speed > needed {
      pitch = model_pitch(plant, plant.green_length)
      found.push(Tone { place, hole: none, pitch, excess: speed - needed })
    }

    for index, hole in plant.holes {
      if speed > needed + 18 and not hole.is_waxed {
        pitch = model_pitch(plant, hole.height)
        found.push(Tone { place, hole: index, pitch, excess: speed - needed - 18 })
      }
    }
  }

  found
}

test "a bed's chord is the one that the figures give, at every speed" (
  luck: u16,
  from: wind.Direction,
) {
  garden = thicket(luck)
  for speed in 0..=150 {
    expect tones(garden, Wind { from, speed }) == model_tones(garden, Wind { from, speed })
  }
}
