// Ways to say what a pitch is: by the nearest piano key, by a color, or by a pure ratio to another
// pitch.
import ./pipe { Pitch }

const letters: List<Text> = ["C", "C♯", "D", "E♭", "E", "F", "F♯", "G", "A♭", "A", "B♭", "B"]

// Where a pitch falls among a piano's keys, as MIDI numbers them. Middle C is 60.
pub fn key_position(pitch: Pitch) -> F64 { 69.0 + 12.0 * (pipe.hertz(pitch) / 440.0).log2() }

fn nearest_key(pitch: Pitch) -> Int { key_position(pitch).round().to_int_clamped(0, 127) }

pub fn key_name(key: Int) -> Text { "{letters[key.floor_mod(12)]}{key / 12 - 1}" }

// The nearest key's name, such as "A4".
pub fn short_name(pitch: Pitch) -> Text { key_name(nearest_key(pitch)) }

// That name, and how many hundredths of a semitone the pitch is from it, as in "A4 +12¢".
pub fn name(pitch: Pitch) -> Text {
  cents = ((key_position(pitch) - F64(nearest_key(pitch))) * 100.0).round().to_int_clamped()
  if cents == 0 { return short_name(pitch) }
  "{short_name(pitch)} {if cents > 0 { "+" } else { "−" }}{cents.abs()}¢"
}

pub fn hertz_text(pitch: Pitch) -> Text { "{pipe.hertz(pitch).to_fixed(1)} Hz" }

// Notes go once round the color wheel in each octave.
pub fn hue_of(pitch: Pitch) -> Int { (key_position(pitch) * 30.0).to_int_clamped() % 360 }

// Two notes in one of these ratios blend without beating. Apart from the octave, a piano has none.
pub table Interval | label: Str          | over: Int | under: Int {
  octave           | "octave"            | 1         | 1
  second           | "second"            | 9         | 8
  minor_third      | "minor third"       | 6         | 5
  major_third      | "major third"       | 5         | 4
  fourth           | "fourth"            | 4         | 3
  eleventh         | "harmonic eleventh" | 11        | 8
  fifth            | "fifth"             | 3         | 2
  minor_sixth      | "minor sixth"       | 8         | 5
  major_sixth      | "major sixth"       | 5         | 3
  seventh          | "harmonic seventh"  | 7         | 4
  major_seventh    | "major seventh"     | 15        | 8
}

// One sip of water moves a note by 27 cents, so careful watering can always come this close.
const pure_enough = 14

// How far `pitch` is above this interval over `root`, in cents, leaving out whole octaves.
pub fn Interval.miss(self, pitch: Pitch, root: Pitch) -> Int {
  octaves = (F64(pitch) / F64(root) * F64(@under) / F64(@over)).log2()
  ((octaves - octaves.round()) * 1200.0).round().to_int_clamped(-600, 600)
}

pub fn Interval.is_pure(self, pitch: Pitch, root: Pitch) -> Bool {
  @miss(pitch, root).abs() <= pure_enough
}

// The pure interval over `root` that `pitch` is nearest to, as in "pure fifth, 3:2".
pub fn harmony(pitch: Pitch, root: Pitch) -> Text {
  nearest = Interval.all.min_by(interval => interval.miss(pitch, root).abs()) else never
  miss = nearest.miss(pitch, root)
  if not nearest.is_pure(pitch, root) {
    return "{miss.abs()}¢ {if miss > 0 { "above" } else { "below" }} the {nearest.label}"
  }

  if nearest == :octave {
    "pure octave"
  } else {
    "pure {nearest.label}, {nearest.over}:{nearest.under}"
  }
}

expect [440_000, 261_626, 246_942].map(name) == ["A4", "C4", "B3"]
expect [343_000, 450_000].map(name) == ["F4 −31¢", "A4 +39¢"]
expect hertz_text(171_460) == "171.5 Hz"
expect [220_000, 440_000, 343_000].map(hue_of) == [270, 270, 140]

expect harmony(600_000, 200_000) == "pure fifth, 3:2"
expect harmony(350_000, 200_000) == "pure harmonic seventh, 7:4"
expect harmony(399_000, 200_000) == "pure octave"
expect harmony(306_000, 200_000) == "34¢ above the fifth"
expect harmony(246_000, 200_000) == "28¢ below the major third"
