// Turns notes into stereo samples. It has no tones of its own, only the unpitched rush of the air.
import math { tau }
import random { Rng }
import ./voicing { Note, harmonic_count }

// A voice covers about two thirds of the way to a new loudness in this many seconds. A note that
// has ended fades much faster, and just slowly enough not to click.
const swell_time = 0.22
const release_time = 0.04
const inaudible = 0.0001

// `phase` and `flutter_phase` are in radians. `breath` is a slow noise that roughens the note.
data Voice {
  note: Note,
  level: F64 = 0.0,
  phase: F64 = 0.0,
  flutter_phase: F64 = 0.0,
  breath: F64 = 0.0,
}

pub type Synth {
  sample_rate: F64,
  voices: List<Voice> = [],
  rng: Rng,
  air_goal: F64 = 0.0,
  air_level: F64 = 0.0,
  air: [F64; 2] = [0.0; 2],
}

pub fn Synth.new(sample_rate: F64) -> Synth { Synth { sample_rate, rng: random.new(0) } }

// From now on it plays just these notes, over a rush of air whose strength is from 0 to 1.
pub fn Synth.play(edit self, notes: [Note], air: F64) {
  @air_goal = air
  for edit voice in @voices { voice.note.loudness = 0.0 }
  for note in notes {
    if @voices.find_where(voice => voice.note.voice == note.voice) is some(index) {
      @voices[index].note = note
    } else {
      // Pure intervals that all began in step would add up to a buzz.
      @voices.push(Voice { note, phase: tau * @rng.float(), flutter_phase: tau * @rng.float() })
    }
  }
}

// Fills a block whose samples alternate between left and right.
pub fn Synth.fill(edit self, edit block: [F32]) {
  @fill_with_air(edit block)
  for edit voice in @voices { voice.add_to(edit block, @sample_rate, edit @rng) }
  @voices.retain(voice => voice.note.loudness > 0.0 or voice.level > inaudible)
}

// Noise with its top taken off, which opens up as the wind rises.
fn Synth.fill_with_air(edit self, edit block: [F32]) {
  for index in 0..block.size {
    @air_level += (@air_goal - @air_level) / (2.0 * swell_time * @sample_rate)
    openness = (900.0 + 3000.0 * @air_level) / @sample_rate
    @air[index % 2] += (noise(edit @rng) - @air[index % 2]) * openness
    block[index] = F32(@air[index % 2] * @air_level * 0.25)
  }
}

fn noise(edit rng: Rng) -> F64 { rng.float() * 2.0 - 1.0 }

fn Voice.add_to(edit self, edit block: [F32], sample_rate: F64, edit rng: Rng) {
  easing = 1.0 / (sample_rate * if @note.loudness > 0.0 { swell_time } else { release_time })
  step = tau * @note.hertz / sample_rate

  // Short stems flutter faster than long ones.
  flutter_step = tau * (3.5 + @note.hertz / 250.0) / sample_rate
  (left, right) = ((1.0 - @note.pan).sqrt() * 0.75, @note.pan.sqrt() * 0.75)
  for frame in 0..block.size / 2 {
    @level += (@note.loudness - @level) * easing
    @phase += step
    @flutter_phase += flutter_step
    @breath += (noise(edit rng) - @breath) * 1500.0 / sample_rate
    flutter = 1.0 - @note.flutter * (0.5 + 0.5 * @flutter_phase.sin())
    roughness = 1.0 + 3.0 * @note.breath * @breath
    sample = wave(@note.harmonics, @phase) * @level * flutter * roughness
    block[2 * frame] += F32(sample * left)
    block[2 * frame + 1] += F32(sample * right)
  }

  @phase = @phase.floor_mod(tau)
  @flutter_phase = @flutter_phase.floor_mod(tau)
}

// Each harmonic's sine follows from the two below it, which saves working out all but the first.
fn wave(harmonics: [F64; harmonic_count], phase: F64) -> F64 {
  twice_cosine = 2.0 * phase.cos()
  var below = 0.0, sine = phase.sin(), total = 0.0
  for strength in harmonics {
    total += strength * sine
    (below, sine) = (sine, twice_cosine * sine - below)
  }

  total
}
