// Which tones a wind draws from a garden. Everything that the page plays comes from here.
import ./bed { Place, plot_count }
import ./garden { Garden }
import ./pipe { Pitch }
import ./reed { Reed }
import ./wind { Wind }

// `hole` is none for the stem's own note. `excess` is how far the wind is past the threshold.
pub data Tone { place: Place, hole: Size?, pitch: Pitch, excess: Int }

// A tone comes from one standing stem, has the pitch of that stem or of an open hole in it, and
// sounds only if the wind that reaches the stem passes its threshold.
spec fn is_earned(tone: Tone, garden: Garden, blowing: Wind) -> Bool {
  garden.plots[tone.place] is :standing(plant)
    and comes_from(tone, plant, wind.reaching(garden, tone.place, blowing))
}

spec fn comes_from(tone: Tone, plant: Reed, speed: Int) -> Bool {
  speed > wind.threshold(plant) and match tone.hole {
    none => tone.pitch == plant.pitch()
    some(index) => index < plant.holes.size
      and not plant.holes[index].is_waxed
      and tone.pitch == plant.hole_pitch(index)
  }
}

pub fn tones(garden: Garden, blowing: Wind) -> List<Tone> {
  claim every tone in result { is_earned(tone, garden, blowing) }

  // No reed is left out, either.
  claim every place in 0..plot_count {
    if garden.plots[place] is :standing(plant)
        and wind.reaching(garden, place, blowing) > wind.threshold(plant) {
      any tone in result { tone.place == place and tone.hole is none }
    }
  }

  // Whatever the rules above say, still air is silent.
  claim if blowing.speed == 0 { result.is_empty() }

  var found = List<Tone>()
  for place in 0..plot_count {
    :standing(plant) = garden.plots[place] else continue
    found.extend(tones_of(plant, place, wind.reaching(garden, place, blowing)))
  }

  found
}

fn tones_of(plant: Reed, place: Place, speed: Int) -> List<Tone> {
  claim every tone in result { tone.place == place and comes_from(tone, plant, speed) }
  claim if speed > wind.threshold(plant) { result.size > 0 and result[0].hole is none }

  excess = speed - wind.threshold(plant)
  if excess <= 0 { return [] }
  var found: List<Tone> = [Tone { place, hole: none, pitch: plant.pitch(), excess }]
  hole_excess = speed - wind.hole_threshold(plant)
  for index, hole in plant.holes {
    if hole.is_waxed or hole_excess <= 0 { continue }
    found.push(Tone { place, hole: index, pitch: plant.hole_pitch(index), excess: hole_excess })
  }

  found
}

// The places of the reeds that sound.
pub fn singers(sounding: [Tone]) -> List<Place> {
  sounding.filter(tone => tone.hole is none).map(tone => tone.place)
}
