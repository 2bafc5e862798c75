// The panel for the selected plot.
import widgets/tabs
import ../rules/bed { Place }
import ../rules/names
import ../rules/notes
import ../rules/reed { Reed }
import ../rules/wind
import ../state/speaker
import ../state/tending
import ../state/weather
import ./breeding { Breeding }
import ./care { Care }
import ./clearing { ClearButton }
import ./sowing { BarePlot, SownPlot }
import ./visit { Keepsake }

table Task | label: Str {
  tend     | "Tend"
  breed    | "Breed"
}

// This stays as it is from one reed to the next.
var chosen_task = Task.tend

pub fn open_tend() { @chosen_task = :tend }

pub view Inspector() {
  live place = tending.selected

  <aside class="inspector" aria-label="Selected plot" tabindex="-1">
    match tending.garden.plots[@place] {
      :standing(plant) => <ReedCard place={@place} plant={plant}/>
      _ if tending.is_visiting => <p class="hint">
        "Nothing grows here. Choose a reed to meet it."
      </p>
      :sown(seed) => <SownPlot place={@place} seed={seed}/>
      :bare => <BarePlot place={@place}/>
    }
    if tending.garden.plots[@place] is not :bare and not tending.is_visiting {
      <ClearButton place={@place}/>
    }
  </aside>
}

view ReedCard(place: Place, plant: Reed) {
  <header>
    <div>
      <h2>{names.of(plant.number)}</h2>
      <p id="stage" class="hint">"{plant.stage().label}, {age_text(plant)}"</p>
    </div>
    <div class="pitch">
      <p id="note" class="tinted" style.--hue="{notes.hue_of(plant.pitch())}">
        {notes.name(plant.pitch())}
      </p>
      <p id="hertz" class="hint">{notes.hertz_text(plant.pitch())}</p>
    </div>
  </header>
  <dl>
    <div>
      <dt>"Stem"</dt>
      <dd>"{reed.length_text(plant.length())}, {plant.joints().with_noun("joint", "joints")}"</dd>
    </div>
    <div><dt>"Tone"</dt><dd>{plant.seed.wall.tone_words()}</dd></div>
    <div class="two-lines">
      if tending.garden.deepest() is some(root) and root.number != plant.number {
        <dt>"Over {names.of(root.number)}"</dt>
        <dd>{notes.harmony(plant.pitch(), root.pitch())}</dd>
      } else {
        <dt>"Harmony"</dt>
        <dd>"the deepest in the bed"</dd>
      }
    </div>
  </dl>
  <Exposure place={place} plant={plant}/>
  if tending.is_visiting { <Keepsake plant={plant}/> } else { <Tasks place={place} plant={plant}/> }
}

view Tasks(place: Place, plant: Reed) {
  <tabs.Tabs
    id="tasks"
    aria-label="Tasks"
    items={Task.all}
    selected={@chosen_task}
    on.select={@chosen_task = value}
  >
    view label(choice) { {choice.label} }
  </tabs.Tabs>
  <tabs.Panel id="tasks">
    match @chosen_task {
      :tend => <Care place={place} plant={plant}/>
      :breed => <Breeding place={place} plant={plant}/>
    }
  </tabs.Panel>
}

// A reed's age isn't counted once it's dry.
fn age_text(plant: Reed) -> Text {
  if plant.age == 0 { return "sprouted today" }
  if plant.age == reed.dry_age { return "and will stand until it's cut" }
  "{plant.age.with_noun("day", "days")} old"
}

// A bar for the wind that reaches the reed, with a mark at its threshold.
view Exposure(place: Place, plant: Reed) {
  live speed = wind.reaching(tending.garden, place, weather.blowing)
  live threshold = wind.threshold(plant)
  live is_singing = weather.tones.any(tone => tone.place == place)

  <section class="exposure" class.singing={@is_singing}>
    <div class="meter">
      <b>
        if @is_singing { "Singing" } else { "Silent" }
      </b>
      <div class="gauge" aria-hidden="true">
        <div class="speed" style.width="{min(@speed, 100)}%"></div>
        <div class="threshold" style.left="{@threshold}%"></div>
      </div>
    </div>
    <p id="exposure">"gets {wind.speed_text(@speed)}, needs over {wind.speed_text(@threshold)}"</p>
    <p id="shelter" class="hint two-lines">{shelter_text(place)}</p>
    <label>
      <input
        type="checkbox"
        role="switch"
        checked={speaker.is_solo}
        on.change={speaker.set_solo(checked)}
      />
      "Hear this reed alone"
    </label>
  </section>
}

fn shelter_text(place: Place) -> Text {
  side = weather.direction
  cover = wind.shelter(tending.garden, place, side) else return "It stands open to the {side.name}."
  taller = tending.garden.reed_at(cover.by) else never
  "{names.of(taller.number)} takes {cover.percent}% of the {side.name} wind."
}
