// The chord, shown against a piano that can't quite play it. The picture is 12 units to a semitone.
import ../rules/notes
import ../rules/pipe { Pitch }
import ../state/tending
import ../state/weather

// These take in every pitch that a stem or a hole can have.
const lowest_key = 45
const highest_key = 91

const semitone = 12.0
const width = F64(highest_key - lowest_key + 1) * semitone
const keys_top = 46.0

fn x_of(key: F64) -> F64 { (key - F64(lowest_key) + 0.5) * semitone }

fn is_black(key: Int) -> Bool { key % 12 is 1 | 3 | 6 | 8 | 10 }

pub view Chord() {
  live pitches = weather.tones.map(tone => tone.pitch).sorted()

  <section class="chord" aria-label="The chord">
    <svg viewBox="0 0 {width} 92" aria-hidden="true">
      <Keys/>
      for (place, plant) in tending.garden.reeds() key place {
        <circle
          class="stem"
          class.selected={place == tending.selected}
          cx={x_of(notes.key_position(plant.pitch()))}
          cy={keys_top - 6.0}
          r="2.5"
        />
      }
      for tone in weather.tones key tone.source() {
        <Pin pitch={tone.pitch} excess={tone.excess}/>
      }
    </svg>
    <ul>
      for index, pitch in @pitches key index {
        <li class="tinted" style.--hue="{notes.hue_of(pitch)}">{notes.name(pitch)}</li>
      }
    </ul>
    if @pitches.is_empty() { <p>{why_silent()}</p> }
  </section>
}

fn why_silent() -> Str {
  if tending.garden.reeds().is_empty() { return "There are no stems to sing yet." }
  "Silence. This wind is too light for any of the reeds."
}

// A pin stands at a tone's exact pitch, and is taller the harder that tone is blown.
view Pin(pitch: Pitch, excess: Int) {
  live top = keys_top - 14.0 - F64(min(excess, 50)) * 0.5

  <g
    class="pin tinted"
    transform="translate({x_of(notes.key_position(pitch)).to_fixed(1)})"
    style.--hue="{notes.hue_of(pitch)}"
  >
    <path d="M0 {keys_top + 32.0}V{@top}"/>
    <circle cy={@top} r="4"/>
  </g>
}

view Keys() {
  <rect class="white" y={keys_top} width={width} height="46" rx="3"/>
  for key in lowest_key..=highest_key {
    x = x_of(F64(key))
    if is_black(key) {
      <path class="gap" d="M{x} {keys_top}v46"/>
      <rect
        class="black"
        x={x - semitone / 2.0}
        y={keys_top}
        width={semitone}
        height="27"
        rx="1.5"
      />
    } else if not is_black(key - 1) {
      <path class="gap" d="M{x - semitone / 2.0} {keys_top}v46"/>
    }
    if key % 12 == 0 {
      <text x={x + 3.0} y={keys_top + 42.0}>{notes.key_name(key)}</text>
    }
  }
}
