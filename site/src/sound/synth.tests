import ../rules/bed { Place }
import ../rules/chord
import ../rules/garden { Garden }
import ../rules/reed { Reed, Seed }
import ../rules/wall { Wall }
import ../rules/wind { Wind }

const rate = 24_000

const plain = Wall { bore: 20, flare: 80, ribs: 0, thickness: 100 }

// With a bore of 20, a reed of this length sounds 343 Hz.
fn reed_of(wall: Wall) -> Reed { Reed(0, Seed { wall, origin: :gift }, length: 493) }

fn blow(edit synth: Synth, garden: Garden, speed: wind.Speed) {
  synth.play(voicing.notes_for(chord.tones(garden, Wind { from: :west, speed }), garden), 0.0)
}

// The next second of the left channel, made in blocks as the browser asks for them.
fn next_second(edit synth: Synth, channel: Int = 0) -> List<F64> {
  var samples = List<F64>(), block = List.filled(120, F32(0.0))
  while samples.size < rate {
    synth.fill(edit block)
    for frame in 0..60 { samples.push(F64(block[2 * frame + channel])) }
  }

  samples
}

// A second of a garden's sound, once it has swelled.
fn listen(garden: Garden, speed: wind.Speed = 100, channel: Int = 0) -> List<F64> {
  var synth = Synth(F64(rate))
  blow(edit synth, garden, speed)
  _ = next_second(edit synth)
  next_second(edit synth, channel: channel)
}

// The amplitude of one frequency in the samples.
fn strength_at(samples: [F64], hertz: F64, sample_rate: Int = rate) -> F64 {
  var real = 0.0, imaginary = 0.0
  for index, sample in samples {
    angle = tau * hertz * F64(index) / F64(sample_rate)
    real += sample * angle.cos()
    imaginary += sample * angle.sin()
  }

  2.0 * real.hypot(imaginary) / F64(samples.size)
}

fn peak(samples: [F64]) -> F64 { samples.map(sample => sample.abs()).max() else 0.0 }

test "a reed is heard at the pitch of its shape, and not a hertz away" {
  heard = listen(Garden([(2, reed_of(plain))]))
  expect strength_at(heard, 343.0) > 0.03
  expect [171.5, 342.0, 344.0, 514.5].all(hertz => strength_at(heard, hertz) < 0.002)
}

test "a hole adds its own note" {
  var plant = reed_of(plain)
  expect strength_at(listen(Garden([(2, plant)])), 857.5) < 0.001
  plant.bore_hole(193)
  heard = listen(Garden([(2, plant)]))
  expect strength_at(heard, 857.5) > 0.01 and strength_at(heard, 343.0) > 0.03
}

test "each of three holes is heard beside its stem, and none from the next plot is lost" {
  var plant = reed_of(plain)
  for height in [193, 273, 343] { plant.bore_hole(height) }
  neighbor = Reed(1, plant.seed, length: 868)
  heard = listen(Garden([(18, plant), (19, neighbor)]))
  expect [343.0, 857.5, 612.5, 490.0, 196.0].all(hertz => strength_at(heard, hertz) > 0.01)
}

test "a sounding voice follows its plot's reed to a new pitch and a new wall" {
  var synth = Synth(F64(rate))
  blow(edit synth, Garden([(2, reed_of(plain))]), 100)
  _ = next_second(edit synth)
  straight = Seed { wall: Wall { ..plain, flare: 0 }, origin: :gift }
  blow(edit synth, Garden([(2, Reed(1, straight, length: 693))]), 100)
  heard = next_second(edit synth)
  expect strength_at(heard, 245.0) > 0.03
  expect [343.0, 490.0].all(hertz => strength_at(heard, hertz) < 0.002)
}

test "the rush of the air has no tone of its own" {
  var synth = Synth(F64(rate))
  synth.play([], 1.0)
  heard = next_second(edit synth)
  expect peak(heard) > 0.01

  // Noise has some of every frequency, so look for one that stands out. Averaging twenty short
  // pieces smooths the chance peaks, and lets each frequency cover the 10 Hz up to the next.
  levels = List.filled_by(150, step => {
    heard.chunks(rate / 20).map(piece => strength_at(piece, F64(100 + 10 * step))).sum()
  })

  for step in 4..levels.size { expect 0.5 < levels[step] / levels[step - 4] < 2.0 }
}

fn overtone_share(wall: Wall, harmonic: F64) -> F64 {
  plant = reed_of(wall)
  (heard, hertz) = (listen(Garden([(2, plant)])), F64(plant.pitch()) / 1000.0)
  strength_at(heard, hertz * harmonic) / strength_at(heard, hertz)
}

test "a flare brings in the even overtones, and a wide bore dulls them all" {
  expect overtone_share(plain, 2.0) > 0.5 and overtone_share(Wall { ..plain, flare: 0 }, 2.0) < 0.01
  expect overtone_share(plain, 3.0) > 0.3
    and overtone_share(Wall { ..plain, bore: 100 }, 3.0) < 0.05
}

// The loudest and the softest fiftieth of a second, as a ratio.
fn waver(wall: Wall) -> F64 {
  peaks = listen(Garden([(2, reed_of(wall))])).chunks(rate / 50).map(chunk => peak(chunk))
  (peaks.max() else 0.0) / (peaks.min() else 1.0)
}

test "ribs make a note flutter, and a thin wall roughens it" {
  expect waver(plain) < 1.15
  expect waver(Wall { ..plain, ribs: 100 }) > 2.5
  expect waver(Wall { ..plain, thickness: 0 }) > 1.25
}

test "a reed on the west of the bed is heard on the left" {
  garden = Garden([(0, reed_of(plain))])
  expect peak(listen(garden, channel: 0)) > 2.0 * peak(listen(garden, channel: 1))
}

test "a reed falls silent within half a second of the wind's dropping below its threshold" {
  garden = Garden([(2, reed_of(plain))])
  var synth = Synth(F64(rate))
  blow(edit synth, garden, 100)
  expect peak(next_second(edit synth)) > 0.05
  blow(edit synth, garden, 30)
  expect peak(next_second(edit synth)[rate / 2..]) == 0.0
}

test "a full bed of holed reeds in a gale doesn't distort" {
  var reeds = List<(Place, Reed)>()
  for place in 0..bed.plot_count {
    var plant = reed_of(Wall { bore: 100, flare: 0, ribs: 0, thickness: 0 })
    for height in [150, 250, 350] { plant.bore_hole(height) }
    reeds.push((place, plant))
  }

  expect 0.05 < peak(listen(Garden(reeds), speed: 150)) < 1.0
}

// A headset that's being used for a call takes as few as 8,000 samples a second.
test "an overtone that's too high for the speakers doesn't come back as another tone" {
  garden = Garden([(2, Reed(0, Seed { wall: plain, origin: :gift }, length: 168))])
  var synth = Synth(8000.0)
  blow(edit synth, garden, 100)
  heard = next_second(edit synth)

  // The stem sounds 980 Hz. Its fifth harmonic, at 4900, would fold back to 3100.
  expect strength_at(heard, 980.0, sample_rate: 8000) > 0.02
  expect strength_at(heard, 3100.0, sample_rate: 8000) < 0.0005
}

test "at any sample rate, all that's heard of a reed is its own harmonics" {
  (sample_rate, length) = (each(8000, 11_025, 16_000, 22_050, 48_000), each(160, 205, 290, 610))
  seed = Seed { wall: Wall { ..plain, bore: 0 }, origin: :gift }
  plant = Reed(0, seed, length: length)

  // The voice has just been singing a deeper note, with the same wall.
  var synth = Synth(F64(sample_rate))
  blow(edit synth, Garden([(2, Reed(1, seed, length: 1400))]), 100)
  blow(edit synth, Garden([(2, plant)]), 100)
  for _ in 0..4 { _ = next_second(edit synth) }
  heard = next_second(edit synth)

  var in_tune = 0.0
  for harmonic in 1..=8 {
    hertz = F64(harmonic * plant.pitch()) / 1000.0
    if hertz >= F64(sample_rate) / 2.0 { break }
    strength = strength_at(heard, hertz, sample_rate: sample_rate)
    expect strength > 0.001
    in_tune += strength * strength / 2.0
  }

  // The little power that's left over is the breath.
  expect in_tune > 0.999 * heard.sum(sample => sample * sample) / F64(heard.size)
}
