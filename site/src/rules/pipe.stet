// The note that a hollow stem sounds. It's worked out in whole numbers, so that it can be proved.

// In thousandths of a hertz.
pub type Pitch = Int where it > 0

// In millimeters a second.
const speed_of_sound = 343_000

// A stem is a pipe that's open at both ends, so it holds half of a wave. The air just outside the
// ends moves too, which makes the pipe seem longer by three fifths of its bore.
pub fn pitch_of(length_mm: Int, bore_mm: Int) -> Pitch {
  proved require 1 <= length_mm <= 2000 and 0 <= bore_mm <= 50

  // Pitch times wavelength is 343 m/s, to within a thousandth of a hertz.
  spec wave_mm = 2 * (length_mm + bore_mm * 3 / 5)
  claim result * wave_mm <= 343_000_000 < (result + 1) * wave_mm

  speed_of_sound * 1000 / (2 * (length_mm + bore_mm * 3 / 5))
}

pub proof fn longer_is_lower(short: Int, long: Int, bore_mm: Int) {
  require 1 <= short < long <= 2000 and 0 <= bore_mm <= 50
  claim pitch_of(long, bore_mm) < pitch_of(short, bore_mm)
}

pub fn hertz(pitch: Pitch) -> F64 { F64(pitch) / 1000.0 }

// A pipe that seems half a meter long holds half of a one-meter wave.
expect pitch_of(488, 20) == 343_000
expect pitch_of(988, 20) == 171_500
