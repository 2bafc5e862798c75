// The keyboard's shortcuts. Pinching, trimming and cutting have none, since a stray key can't be
// undone.
import widgets/shortcuts { Command }
import ./speaker
import ./tending
import ./weather

pub type Shortcut = listen | turn_left | turn_right | sip | next_day

var listener = shortcuts.Listener()

live for_anyone: List<Command<Shortcut>> = [
  Command { id: :listen, label: "Listen or mute", keys: "l" },
  Command { id: :turn_left, label: "Turn the wind counterclockwise", keys: "q" },
  Command { id: :turn_right, label: "Turn the wind clockwise", keys: "e" },
]

live for_the_gardener: List<Command<Shortcut>> = [
  Command { id: :sip, label: "Give the chosen reed a sip", keys: "w" },
  Command { id: :next_day, label: "Go on to the next day", keys: "n" },
]

pub live available = if tending.is_visiting { @for_anyone } else { @for_anyone + @for_the_gardener }

// A key that's held down acts once, so that weeks can't slip by.
pub fn press(event: KeyEvent) {
  if event.repeat { return }
  shortcut = @listener.press(event, @available) else return
  match shortcut {
    :listen => speaker.toggle()
    :turn_left => weather.blow_from(weather.direction.turned(-1))
    :turn_right => weather.blow_from(weather.direction.turned(1))
    :sip => tending.pour(tending.selected, 1)
    :next_day => tending.pass_nights(1)
  }
}
