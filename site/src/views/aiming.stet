// Choosing the note that a growing reed will have once it's dry.
import ../rules/bed { Place }
import ../rules/names
import ../rules/notes { Interval }
import ../rules/reed { Aim, Reed }
import ../rules/tuning
import ../state/tending

// These stay as they are from one reed to the next, since a chord is tuned to one root. The root is
// a reed's number, or none for the fork.
var chosen_root: Size? = none
var chosen_interval = Interval.octave

pub view AimChooser(place: Place, plant: Reed) {
  live roots = tuning.roots_for(plant, tending.garden)
  live root = @roots.first_where(other => other.number == @chosen_root).map(other => copy other)
  live offers = tuning.offers(plant, @chosen_interval, @root?.note else tuning.fork)

  <section>
    <h3>"Aim at a dry note"</h3>
    <div class="choices">
      <label>
        "Tune it to"
        <select value={@root?.number} on.change={@chosen_root = value}>
          <option value="">"The tuning fork"</option>
          for other in @roots {
            <option value="{other.number}">{names.of(other.number)}</option>
          }
        </select>
      </label>
      <label>
        "Interval"
        <select value={edit @chosen_interval}>
          for interval in Interval.all { <option value={interval.name}>{interval.label}</option> }
        </select>
      </label>
    </div>
    <div class="offers" role="group" aria-label="Notes in its reach">
      for offer in @offers key offer.length {
        <button
          aria-pressed={plant.aimed_length == offer.length}
          on.click={tending.set_aim(place, offer.length)}
        >
          "{notes.name(offer.note)} {date_of(offer)}"
        </button>
      }
      if @offers.is_empty() { <p class="hint">"No such note is in its reach."</p> }
    </div>
  </section>
}

fn date_of(offer: Aim) -> Text {
  if offer.days == 0 { "today" } else { "in {offer.days.with_noun("day", "days")}" }
}

pub view CurrentAim(place: Place, aim: Aim) {
  <div class="current">
    <div>
      <p id="aim">"Aimed at " <b>{notes.name(aim.note)}</b></p>
      <p id="days-left" class="hint">
        "{aim.days.with_noun("day", "days")} left. "
        if aim.days == 0 { "Pinch it now." } else { "It's watered for you." }
      </p>
    </div>
    <button class="small" on.click={tending.drop_aim(place)}>"Drop the aim"</button>
  </div>
}
