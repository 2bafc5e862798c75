// How each tone of the chord should sound, from the wall of the stem that it comes from.
import ../rules/bed
import ../rules/chord { Tone }
import ../rules/garden { Garden }
import ../rules/pipe
import ../rules/reed { Reed }

const harmonic_count = 8

// `harmonics` add up to 1. `pan` runs from 0 on the left to 1 on the right.
pub data Note {
  voice: Int,
  hertz: F64,
  loudness: F64,
  harmonics: [F64; harmonic_count],
  flutter: F64,
  breath: F64,
  pan: F64,
}

pub spec fn has_no_shared_voice(notes: [Note]) -> Bool {
  every later, second in notes {
    every first in notes[..later] { first.voice != second.voice }
  }
}

// One note for each tone. A crowd of them is turned down, so that it can't distort.
pub fn notes_for(tones: [Tone], garden: Garden) -> List<Note> {
  claim result.size == tones.size
  claim every index, tone in tones { result[index].hertz == F64(tone.pitch) / 1000.0 }

  // The synthesizer has one voice for each number, so notes that shared one wouldn't both be heard.
  claim if chord.has_no_double(tones) { has_no_shared_voice(result) }

  var notes = tones.map(tone => note_for(tone, garden.reed_at(tone.place) else never))
  total = max(notes.sum(note => note.loudness), 2.5)
  for edit note in notes { note.loudness /= total }
  notes
}

fn note_for(tone: Tone, plant: Reed) -> Note {
  (wall, hertz) = (plant.seed.wall, pipe.hertz(tone.pitch))
  effort = (F64(min(tone.excess, 50)) / 50.0).sqrt()

  // The ear favors high notes, so they're played more softly.
  balance = (250.0 / hertz).pow(0.35) * if tone.hole is none { 1.0 } else { 0.6 }
  Note {
    voice: tone.source(),
    hertz,
    loudness: effort * balance,
    harmonics: harmonics_of(plant),
    flutter: 0.7 * (F64(wall.ribs) / 100.0).powi(2),
    breath: 0.28 - 0.0025 * F64(wall.thickness),
    pan: 0.15 + 0.175 * F64(bed.column_of(tone.place)),
  }
}

// A narrow bore keeps more of its overtones, and so does a dry wall. A straight wall has almost
// none of the even ones.
fn harmonics_of(plant: Reed) -> [F64; harmonic_count] {
  wall = plant.seed.wall
  falloff = 0.7 - 0.005 * F64(wall.bore) + 0.0008 * F64(plant.dryness())
  var strengths = [0.0; harmonic_count]
  for index in 0..harmonic_count {
    is_even = index % 2 == 1
    strengths[index] = falloff.powi(index) * if is_even { F64(wall.flare) / 80.0 } else { 1.0 }
  }

  total = strengths.sum()
  for edit strength in strengths { strength /= total }
  strengths
}
