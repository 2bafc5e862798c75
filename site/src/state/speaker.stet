// Plays the wind's tones on the browser's audio thread.
import browser
import sound
import ../rules/chord
import ../rules/pipe
import ../rules/wind
import ../sound/synth { Synth }
import ../sound/voicing
import ./tending
import ./weather

// `unavailable` is the browser's or the address's doing, and `not_loaded` the download's.
pub type Status = off | listening | unavailable | not_loaded

pub var status = Status.off

// Whether to leave out every reed but the selected one.
pub var is_solo = false

// A browser allows sound only after a click or a key press, so this is made at the first one.
var audio: AudioContext? = none

pub live is_listening = @status == :listening
pub live has_failed = @status is :unavailable | :not_loaded

// With no reed selected, there's none to single out.
live is_soloing = @is_solo and tending.garden.reed_at(tending.selected) is not none
live heard = weather.tones.filter(tone => not @is_soloing or tone.place == tending.selected)

live notes = if @is_listening { voicing.notes_for(@heard, tending.garden) } else { [] }
live air = if @is_listening { F64(weather.blowing.speed) / F64(wind.max_speed) } else { 0.0 }

// The synthesizer is sent the whole chord of the garden that's shown, or one reed's part of it.
tested claim @notes.map(note => note.hertz) == pitches_to_hear().map(pipe.hertz)

fn pitches_to_hear() -> List<pipe.Pitch> {
  if @status != :listening { return [] }
  sounding = chord.tones(tending.garden, weather.blowing)
  is_alone = @is_solo and tending.garden.plots[tending.selected] is :standing(_)
  sounding.filter(tone => tone.place == tending.selected or not is_alone).map(tone => tone.pitch)
}

// The synthesizer runs in a worklet, which a browser allows only at a secure address.
fn can_make_sound() -> Bool {
  window.is_secure_context
    and window.supports("AudioContext")
    and window.supports("AudioWorkletNode")
}

pub fn toggle() {
  if @audio is none and can_make_sound() { @audio = AudioContext() }
  @status = if @audio is none { :unavailable } else if @is_listening { :off } else { :listening }
}

pub fn set_solo(is_on: Bool) {
  @is_solo = is_on
  if is_on and not @is_listening { toggle() }
}

task play {
  run while @audio is not none

  context = @audio else return
  rate = F64(context.sample_rate)
  var (node, synth) = await sound.keep(context, () => Synth(rate), Synth.fill, channels: 2) else {
    @status = :not_loaded
    @audio = none
    return
  }

  node.connect(context.destination)
  loop {
    (sent_notes, sent_air) = (copy @notes, @air)
    await synth.run((edit it) => it.play(sent_notes, sent_air))
    await until @notes != sent_notes or @air != sent_air
  }
}

// Once the sound has been turned off and has faded, the audio thread rests, to spare a battery.
task rest_when_off {
  restart on @is_listening

  context = @audio else return
  if @is_listening {
    await context.resume() catch _ { @status = :unavailable }
  } else {
    await sleep(1500ms)
    await context.suspend() catch _ {}
  }
}
