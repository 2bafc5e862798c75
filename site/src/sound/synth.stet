// Turns notes into stereo samples. It has no tones of its own, only the unpitched rush of the air.
import math { tau }
import ./voicing { Note }

// A voice covers about two thirds of the way to a new loudness in this many seconds. A note that
// has ended fades much faster, and just slowly enough not to click.
const swell_time = 0.22
const release_time = 0.04
const inaudible = 0.0001

// A voice's phase goes once round a u32 in each cycle. Its top bits pick a point of the wave, and
// the rest say how far it is to the next.
const cycle = 4_294_967_296.0
const fraction_bits = 23
const wave_points = 1 << (32 - fraction_bits)
const fraction_range = 1 << fraction_bits

// std's generator works in 64 bits, which is too slow in JavaScript to call for every sample.
data Noise { state: u32 = 1 }

// A number from -1 to 1.
fn Noise.next(edit self) -> F64 {
  @state = @state *% 1_664_525 +% 1_013_904_223
  F64(@state) * 2.0 / cycle - 1.0
}

// `level` follows the note's loudness, and `gain` is that with the flutter and the breath in it.
data Voice {
  note: Note,
  wave: List<F64>,
  phase: u32,
  flutter_angle: F64,
  level: F64 = 0.0,
  gain: F64 = 0.0,
}

pub type Synth {
  sample_rate: F64,
  voices: List<Voice> = [],
  noise: Noise = Noise {},
  air_goal: F64 = 0.0,
  air_level: F64 = 0.0,
  air: [F64; 2] = [0.0; 2],
}
  // No note is ever played by two voices.
  claim every later, second in @voices {
    every first in @voices[..later] { first.note.voice != second.note.voice }
  }

pub fn Synth.new(sample_rate: F64) -> Synth { Synth { sample_rate } }

// From now on it plays just these notes, over a rush of air whose strength is from 0 to 1.
pub fn Synth.play(edit self, notes: [Note], air: F64) {
  claim if voicing.has_no_shared_voice(notes) {
    every note in notes {
      any voice in @voices { identical(voice.note, note) }
    }
  }

  claim every voice in @voices {
    voice.note.loudness == 0.0 or any note in notes { identical(voice.note, note) }
  }

  @air_goal = air
  for edit voice in @voices { voice.note.loudness = 0.0 }
  for note in notes {
    if @voices.find_where(voice => voice.note.voice == note.voice) is some(index) {
      edit voice = @voices[index]
      if (voice.note.hertz, voice.note.harmonics) != (note.hertz, note.harmonics) {
        voice.wave = wave_of(note, @sample_rate)
      }

      voice.note = note
    } else {
      // Pure intervals that all began in step would add up to a buzz.
      flutter_angle = tau * @noise.next()
      @voices.push(Voice {
        note,
        wave: wave_of(note, @sample_rate),
        phase: @noise.state,
        flutter_angle,
      })
    }
  }
}

// One cycle, with its first point repeated at the end. A harmonic above half the sample rate is
// left out, since it would be heard as some other tone.
fn wave_of(note: Note, sample_rate: F64) -> List<F64> {
  var wave = List.filled(wave_points + 1, 0.0)
  for index, strength in note.harmonics {
    if F64(index + 1) * note.hertz >= sample_rate / 2.0 { break }
    for point, edit height in wave { height += strength * sine[point * (index + 1) % wave_points] }
  }

  wave
}

const sine: List<F64> =
  List.filled_by(wave_points, point => (tau * F64(point) / F64(wave_points)).sin())

// Fills a block of a few milliseconds, whose samples alternate between left and right.
pub fn Synth.fill(edit self, edit block: [F32]) {
  // Making sound starts no note and retunes none, and drops only those that have ended.
  claim every voice in @voices {
    any was in old @voices { identical(voice.note, was.note) }
  }

  claim every was in old @voices {
    if was.note.loudness > 0.0 {
      any voice in @voices { identical(voice.note, was.note) }
    }
  }

  @fill_with_air(edit block)
  seconds = F64(block.size / 2) / @sample_rate
  for edit voice in @voices {
    gain = voice.next_gain(seconds, @noise.next())
    voice.add_to(edit block, gain, @sample_rate)
  }

  @voices.retain(voice => voice.note.loudness > 0.0 or voice.level > inaudible)
}

// Noise with its top taken off, which opens up as the wind rises.
fn Synth.fill_with_air(edit self, edit block: [F32]) {
  for index in 0..block.size {
    @air_level += (@air_goal - @air_level) / (2.0 * swell_time * @sample_rate)
    openness = (900.0 + 3000.0 * @air_level) / @sample_rate
    @air[index % 2] += (@noise.next() - @air[index % 2]) * openness
    block[index] = F32(@air[index % 2] * @air_level * 0.25)
  }
}

// How loud the voice is to be in `seconds`. A little chance in that is heard as breath.
fn Voice.next_gain(edit self, seconds: F64, chance: F64) -> F64 {
  @level += (@note.loudness - @level) * seconds
    / if @note.loudness > 0.0 { swell_time } else { release_time }

  // Short stems flutter faster than long ones.
  @flutter_angle = (@flutter_angle + tau * (3.5 + @note.hertz / 250.0) * seconds).floor_mod(tau)
  flutter = 1.0 - @note.flutter * (0.5 + 0.5 * @flutter_angle.sin())
  @level * flutter * (1.0 + @note.breath * chance)
}

// Adds the voice to the block, sliding from its last gain to `gain`.
fn Voice.add_to(edit self, edit block: [F32], gain: F64, sample_rate: F64) {
  frames = block.size / 2
  step = u32.wrap((@note.hertz / sample_rate * cycle).to_int_clamped())
  slide = (gain - @gain) / F64(frames)
  (left, right) = ((1.0 - @note.pan).sqrt() * 0.8, @note.pan.sqrt() * 0.8)
  for frame in 0..frames {
    @phase +%= step
    point = Int(@phase >> fraction_bits)
    between = F64(@phase & (fraction_range - 1)) / F64(fraction_range)
    height = @wave[point] + (@wave[point + 1] - @wave[point]) * between
    sample = height * (@gain + slide * F64(frame))
    block[2 * frame] += F32(sample * left)
    block[2 * frame + 1] += F32(sample * right)
  }

  @gain = gain
}
