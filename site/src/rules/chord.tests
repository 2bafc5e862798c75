import ./helpers { flutes }
import ./reed { Seed }

fn west(speed: wind.Speed) -> Wind { Wind { from: :west, speed } }

// A flute of this length has a threshold of 14 + 16 + 7 + 5.
const long_flute = 987

test "the wind has to pass a reed's threshold, and not just meet it" {
  garden = flutes([(3, long_flute)])
  expect tones(garden, west(42)).is_empty()
  expect tones(garden, west(43)) == [Tone { place: 3, hole: none, pitch: 171_500, excess: 1 }]
}

test "opposite winds play different chords, until a gale reaches the sheltered reed too" {
  garden = flutes([(0, long_flute), (1, 300)])
  expect singers(tones(garden, west(60))) == [0]
  expect singers(tones(garden, Wind { from: :east, speed: 60 })) == [0, 1]
  expect singers(tones(garden, west(150))) == [0, 1]
}

test "a hole speaks in a stronger wind, unless it's waxed" {
  var plant = Reed(0, Seed.wild(:flute), length: long_flute)
  plant.bore_hole(487)
  var garden = Garden([(0, plant)])
  expect tones(garden, west(60)).map(tone => tone.pitch) == [171_500]
  expect tones(garden, west(61)).map(tone => tone.pitch) == [171_500, 343_000]
  garden.set_wax(0, 0, true)
  expect tones(garden, west(150)).map(tone => tone.pitch) == [171_500]
}

test "at every speed, the stem and each open hole sound once or not at all" {
  var plant = Reed(0, Seed.wild(:flute), length: long_flute)
  for height in [487, 237, 687] { plant.bore_hole(height) }
  plant.set_wax(each(0..3), true)
  open = plant.holes.map(hole => not hole.is_waxed)
  for speed in 0..=wind.max_speed {
    pitches = tones(Garden([(19, plant)]), west(speed)).map(tone => tone.pitch)
    var expected = List<Pitch>()
    if speed > 42 { expected.push(171_500) }
    for index, pitch in [343_000, 686_000, 245_000] {
      if speed > 60 and open[index] { expected.push(pitch) }
    }

    expect pitches == expected
  }
}

test "a dry stem sings, and a seed or a cut one doesn't" {
  var garden = flutes([(0, 400), (5, 400)], age: reed.dry_age)
  garden.sow_wild(10, :flute)
  garden.clear(5)
  expect singers(tones(garden, west(150))) == [0]
}
