// Which tones a wind draws from a garden. Everything that the page plays comes from here.
import ./bed { Place, plot_count }
import ./garden { Garden }
import ./pipe { Pitch }
import ./reed { Reed }
import ./wind { Wind }

pub type HoleIndex = Int where 0 <= it < reed.max_holes

// `hole` is none for the stem's own note. `excess` is how far the wind is past the threshold.
pub data Tone { place: Place, hole: HoleIndex?, pitch: Pitch, excess: Int }

// A tone's source is a stem or one of its holes.
const sources_a_plot = 1 + reed.max_holes
pub const source_count = plot_count * sources_a_plot

// Each source has a number of its own, whatever else is sounding. That's how a tone keeps its
// voice, its light and its row as others come and go. A plot's stem comes first, and then its
// holes.
pub fn source_number(place: Place, hole: HoleIndex?) -> Int {
  place * sources_a_plot + if hole is some(index) { 1 + index } else { 0 }
}

pub fn Tone.source(self) -> Int { source_number(@place, @hole) }

// A tone comes from one standing stem, has the pitch of that stem or of an open hole in it, and
// sounds only if the wind that reaches the stem passes its threshold. A hole has one of its own.
spec fn is_earned(tone: Tone, garden: Garden, blowing: Wind) -> Bool {
  garden.plots[tone.place] is :standing(plant)
    and comes_from(tone, plant, wind.reaching(garden, tone.place, blowing))
}

spec fn comes_from(tone: Tone, plant: Reed, speed: Int) -> Bool {
  speed > wind.threshold(plant) and match tone.hole {
    none => tone.pitch == plant.pitch() and tone.excess == speed - wind.threshold(plant)
    some(index) => index < plant.holes.size
      and not plant.holes[index].is_waxed
      and speed > wind.hole_threshold(plant)
      and tone.pitch == plant.hole_pitch(index)
      and tone.excess == speed - wind.hole_threshold(plant)
  }
}

// The stem is heard if the wind passes its threshold, and each open hole if it passes a hole's.
spec fn is_fully_heard(sounding: [Tone], place: Place, plant: Reed, speed: Int) -> Bool {
  is_stem_heard = any tone in sounding { tone.place == place and tone.hole is none }
  are_holes_heard = every index, hole in plant.holes {
    hole.is_waxed or any tone in sounding { tone.place == place and tone.hole == index }
  }

  (speed <= wind.threshold(plant) or is_stem_heard)
    and (speed <= wind.hole_threshold(plant) or are_holes_heard)
}

// No stem and no hole sounds twice.
pub spec fn has_no_double(sounding: [Tone]) -> Bool {
  every later, second in sounding {
    every first in sounding[..later] { first.place != second.place or first.hole != second.hole }
  }
}

pub fn tones(garden: Garden, blowing: Wind) -> List<Tone> {
  claim never panics
  claim every tone in result { is_earned(tone, garden, blowing) }
  claim has_no_double(result)

  // Nothing is left out, either.
  claim every place in 0..plot_count {
    if garden.plots[place] is :standing(plant) {
      is_fully_heard(result, place, plant, wind.reaching(garden, place, blowing))
    }
  }

  // Whatever the rules above say, still air is silent.
  claim if blowing.speed == 0 { result.is_empty() }

  var found = List<Tone>()
  for place in 0..plot_count {
    :standing(plant) = garden.plots[place] else continue
    found.extend(tones_of(plant, place, wind.reaching(garden, place, blowing)))
  }

  found
}

fn tones_of(plant: Reed, place: Place, speed: Int) -> List<Tone> {
  claim every tone in result { tone.place == place and comes_from(tone, plant, speed) }
  claim has_no_double(result)
  claim is_fully_heard(result, place, plant, speed)

  excess = speed - wind.threshold(plant)
  if excess <= 0 { return [] }
  var found: List<Tone> = [Tone { place, hole: none, pitch: plant.pitch(), excess }]
  hole_excess = speed - wind.hole_threshold(plant)
  for index, hole in plant.holes {
    if hole.is_waxed or hole_excess <= 0 { continue }
    found.push(Tone { place, hole: index, pitch: plant.hole_pitch(index), excess: hole_excess })
  }

  found
}
