// Shaving the end of a dry reed, to raise its note.
import ../rules/bed { Place }
import ../rules/notes
import ../rules/reed { Reed, Trim, TrimOutcome }
import ../state/tending
import ./warnings

pub view Trimming(place: Place, plant: Reed) {
  <section>
    <h3>"Raise its note"</h3>
    for cut in Trim.all {
      outcome = plant.outcome_of(cut)
      <div class="trim">
        <button
          disabled={outcome is not :gives(_)}
          aria-describedby="trim-{cut.name}"
          on.click={trim(place, plant, cut)}
        >
          {cut.label}
        </button>
        <p id="trim-{cut.name}" class.hint={outcome is not :gives(_)}>{outcome_text(outcome)}</p>
      </div>
    }
    <p class="hint">"A trim can't be undone."</p>
  </section>
}

fn trim(place: Place, seen: Reed, cut: Trim) {
  warnings.keep_room()
  tending.trim(place, seen, cut)
}

fn outcome_text(outcome: TrimOutcome) -> Text {
  match outcome {
    :gives(note) => notes.name(note)
    :not_dry => "It isn't dry yet."
    :too_short => "It would be shorter than a reed can be."
    :too_near_a_hole => "It would end too near a hole."
    :loses_a_fixed_joint => "It would lose a joint, and a pinched reed keeps them all."
  }
}
