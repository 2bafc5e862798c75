import ../rules/samples { thicket }
import ../rules/wind { Wind }

// The claims say nothing of loudness, and a note that had none wouldn't be heard.
test "every tone of a chord is loud enough to hear, and together they can't distort" (
  luck: u16,
  blowing: Wind,
) {
  garden = thicket(luck)
  notes = notes_for(chord.tones(garden, blowing), garden)
  expect notes.all(note => note.loudness > 0.0005 and note.harmonics[0] > 0.2)
  expect notes.all(note => 0.0 < note.pan < 1.0 and (note.harmonics.sum() - 1.0).abs() < 1e-9)
  expect notes.sum(note => note.loudness) < 1.0 + 1e-9
}

// Otherwise a reed would take over another's voice as the wind changed, with a click.
test "a tone has the same voice and timbre whatever else is sounding" (luck: u16) {
  garden = thicket(luck)
  tones = chord.tones(garden, Wind { from: :north, speed: 150 })
  for index, note in notes_for(tones, garden) {
    alone = notes_for([tones[index]], garden)[0]
    expect Note { ..alone, loudness: note.loudness } == note
  }
}
