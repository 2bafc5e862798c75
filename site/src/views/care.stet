// Watering, pinching, aiming, trimming and waxing, with a forecast of where a reed's note is going.
import icons { Icon }
import ../rules/bed { Place }
import ../rules/notes
import ../rules/reed { Reed, Water }
import ../rules/wind
import ../state/tending
import ./aiming { AimChooser, CurrentAim }
import ./trimming { Trimming }

table Pouring | label: Str | sips: Water {
  sip         | "Sip"      | 1
  cup         | "Cup"      | 4
  soak        | "Soak"     | 24
}

pub view Care(place: Place, plant: Reed) {
  if plant.is_growing() {
    <Watering place={place} plant={plant}/>
    <section>
      // ready.stet scrolls to this.
      <button id="pinch" on.click={tending.pinch(place)}>
        <Icon name={icons.hand}/>"Pinch the tip"
      </button>
      <p class="hint">"This stops its growth for good. Until then, even the dew lengthens it."</p>
      <p id="once-dry" class="hint">
        "Pinched today, it would dry to {notes.name(plant.dry_pitch_at(plant.green_length))}."
      </p>
    </section>
    <AimChooser place={place} plant={plant}/>
  } else {
    <section>
      <p id="finished" class.two-lines={plant.stage() == :dry}>{finished_text(plant)}</p>
      if plant.stage() != :dry {
        <Forecast plant={plant} nights={reed.dry_age - plant.age}/>
      }
    </section>
  }
  if plant.stage() == :dry { <Trimming place={place} plant={plant}/> }
  if not plant.holes.is_empty() { <Holes place={place} plant={plant}/> }
}

fn finished_text(plant: Reed) -> Text {
  ending = "{plant.joints().with_noun("joint", "joints")}, and will never have more."
  if plant.is_pinched { return "It was pinched at {ending}" }

  // A trim may have taken off some of the joints that it grew.
  if plant.stage() == :dry { "It has {ending}" } else { "It finished growing at {ending}" }
}

view Watering(place: Place, plant: Reed) {
  // The soil may hold more than the reed has nights left to drink.
  live wet_nights =
    plant.aim()?.days else min(plant.water.ceil_div(reed.sips_a_night), reed.grown_age - plant.age)

  <section>
    if plant.aim() is some(aim) { <CurrentAim place={place} aim={aim}/> }
    <h3 id="soil">"Water in the soil: {plant.water.with_noun("sip", "sips")}"</h3>
    <div class="drops" aria-hidden="true">
      for sip in 0..reed.max_water { <i class.full={sip < plant.water}></i> }
    </div>
    <div class="pourings" role="group" aria-label="Water it">
      for pouring in Pouring.all {
        <button
          disabled={plant.is_aimed() or plant.water == reed.max_water}
          on.click={tending.pour(place, pouring.sips)}
        >
          <Icon name={if pouring == :sip { icons.droplet } else { icons.droplets }}/>
          {pouring.label}
        </button>
      }
    </div>
    <Forecast plant={plant} nights={1}/>
    if @wet_nights > 1 { <Forecast plant={plant} nights={@wet_nights}/> }
  </section>
}

view Forecast(plant: Reed, nights: Int) {
  live later = plant.after_nights(nights)
  live date = if nights == 1 { "tomorrow" } else { "in {nights} days" }

  <p class="forecast">
    <span>
      if @later.stage() == :dry { "Dry {@date}: " } else { "Its note {@date}: " }
    </span>
    <b>{notes.name(@later.pitch())}</b>
    if tending.garden.deepest_after(nights) is some(root) and root.number != plant.number {
      <small>" " {notes.harmony(@later.pitch(), root.pitch())}</small>
    }
  </p>
}

view Holes(place: Place, plant: Reed) {
  <section>
    <h3>"Beetle holes"</h3>
    for index in 0..plant.holes.size {
      <div class="hole">
        <b>{notes.name(plant.hole_pitch(index))}</b>
        <label>
          <input
            type="checkbox"
            role="switch"
            aria-label="Wax over hole {index + 1}"
            checked={plant.holes[index].is_waxed}
            on.change={tending.set_wax(place, index, checked)}
          />
          "Wax over"
        </label>
      </div>
    }
    <p class="hint">
      "An open hole sings when over {wind.speed_text(wind.hole_threshold(plant))} reaches it."
    </p>
  </section>
}
