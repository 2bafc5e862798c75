// What a newcomer is told: a line in the sky for the next thing to try, and a guide to the rest.
import widgets/dialog
import widgets/shortcuts
import ../state/commands
import ../state/speaker
import ../state/tending
import ../state/weather

// These lines end with the garden's first day, when the news takes their place.
fn suggestion() -> Str {
  if not speaker.is_listening {
    return "These reeds sing when the wind crosses them. Turn on the sound to hear their chord."
  }

  if not weather.has_turned {
    return "Tall reeds shelter short ones. Turn the wind on the compass to hear another chord."
  }

  if tending.is_visiting { return "Choose a reed that you like, and take a seed home." }
  "Water a growing reed to deepen its note, or sow a bare plot. Then go on to the next day."
}

pub view Suggestion() {
  live is_first_day = tending.garden.day == 0 and not tending.garden.reeds().is_empty()

  if @is_first_day and not speaker.has_failed {
    <p class="suggestion">{suggestion()}</p>
  }
}

pub view Guide(on.close) {
  <dialog.Dialog class="guide" aria-label="How the garden works" on.close={on.close()}>
    <h2 tabindex="-1" autofocus>"How the garden works"</h2>
    <div class="topics">
      <p>
        <b>"Water sets the pitch. "</b>
        "A longer stem sings lower. Each sip lowers a note by about a quarter of a semitone, and a "
        "reed drinks up to eight a night, with one more from the dew."
      </p>
      <p>
        <b>"A pinch holds it. "</b>
        "Pinch the tip when you like the note, and the reed never grows again. Left alone, it "
        "grows for three weeks."
      </p>
      <p>
        <b>"An aim finds a note that lasts. "</b>
        "Under Tend, choose an interval and what to tune it to, and press an offer. That's the note "
        "that the reed will have once dry, so an aimed reed sounds flat until it dries. It's watered "
        "for you, and has a target beside it."
      </p>
      <p>
        <b>"The days wait for your pinch. "</b>
        "Once an aimed reed has its length it's ready, and its target turns to a hand. No day passes "
        "until you pinch it, drop the aim or cut it down. One that stops growing by itself at its "
        "aim needs no pinch."
      </p>
      <p>
        <b>"A trim brings it into tune. "</b>
        "Under Tend, a dry reed can be trimmed by 1 mm or 1 cm, to the note beside the button. A trim "
        "only raises a note, and can't be undone. It stops short of any hole, and a pinched reed "
        "keeps all its joints."
      </p>
      <p>
        <b>"The wind picks the chord. "</b>
        "A reed sings only when enough wind reaches it, and any taller reed straight upwind "
        "shelters it. So plant with all eight winds in mind."
      </p>
      <p>
        <b>"Seed carries the tone. "</b>
        "At two weeks a reed grows a plume, and can be crossed with a neighbor. A wide bore is "
        "mellow, a flare is brassy, ribs flutter and a thin wall is breathy."
      </p>
      <p>
        <b>"Beetles and time have their say. "</b>
        "A beetle's hole adds a higher note, which you can keep or wax over. In its fifth and "
        "sixth weeks a stem dries and shrinks, and its note rises."
      </p>
      <p>
        <b>"Days drift while you watch. "</b>
        "“Let days drift” passes a day every three seconds, but only while its tab can be seen. "
        "Behind another tab or minimized, the sound goes on, and no day passes or is made up later."
      </p>
      <p>
        <b>"Listen between the keys. "</b>
        "“A4 +30¢” is 30 hundredths of a semitone above a piano's A4. An interval is called pure "
        "when it's within 14¢ of a simple ratio to the deepest reed, octaves aside."
      </p>
    </div>
    <shortcuts.Sheet commands={commands.available}/>
    <footer><button class="primary" on.click={on.close()}>"Back to the reeds"</button></footer>
  </dialog.Dialog>
}
