// The picture of the garden, in which each plot is a button.
import icons { Icon }
import ../rules/bed { Place, plot_count }
import ../rules/chord { Tone }
import ../rules/garden { Plot }
import ../rules/names
import ../rules/notes
import ../rules/reed { Reed }
import ../state/tending
import ../state/weather
import ./air { Air, Bearings }
import ./layout
import ./marsh { Marsh }
import ./moon { Moon }
import ./motion
import ./stalk { Stalk }

pub view Scene() {
  <div class="scene">
    <Marsh/>
    <svg
      class="bed"
      viewBox="0 0 {layout.width} {layout.height}"
      preserveAspectRatio="xMidYMax meet"
      role="group"
      aria-label="The reed bed"
    >
      <defs>
        <radialGradient id="halo">
          <stop offset="0" stop-color="#fff2cf" stop-opacity="0.75"/>
          <stop offset="0.35" stop-color="#ffdca0" stop-opacity="0.22"/>
          <stop offset="1" stop-color="#ffdca0" stop-opacity="0"/>
        </radialGradient>
      </defs>
      <Moon/>
      <Bearings/>
      for place in 0..plot_count {
        <Mound place={place} plot={tending.garden.plots[place]}/>
      }
      for (place, plant) in tending.garden.reeds() key place {
        <Singer place={place} plant={plant}/>
      }
      // The marks come after all the reeds, so that none is hidden by a stem in front.
      for (place, plant) in tending.garden.reeds() key place {
        if plant.is_aimed() { <AimMark place={place} is_ready={plant.is_ready()}/> }
      }
      <Air/>
    </svg>
  </div>
}

fn contents(plot: Plot) -> Text {
  match plot {
    :bare => "bare"
    :sown(_) => "sown"
    :standing(plant) => names.of(plant.number)
  }
}

// What a reed's mark says, for someone who can't see it.
fn aim_words(plot: Plot) -> Str? {
  :standing(plant) = plot else return none
  if plant.is_ready() { "Ready to pinch" } else if plant.is_aimed() { "Aimed" } else { none }
}

// The arrow keys move the selection, so only the selected plot is a stop for the Tab key.
fn step_selection(event: KeyEvent) {
  (east, south) = match event.key {
    "ArrowLeft" => (-1, 0)
    "ArrowRight" => (1, 0)
    "ArrowUp" => (0, -1)
    "ArrowDown" => (0, 1)
    else => return
  }

  event.prevent_default()
  place = bed.offset(tending.selected, east, south) else return
  tending.select(place)
  Window.focus("plot-{place}")
}

view Mound(place: Place, plot: Plot) {
  live is_selected = tending.selected == place

  <g
    id="plot-{place}"
    class="mound"
    class.wet={plot is :standing(plant) and plant.water > 0}
    transform="translate({layout.plot_center(place).text()})"
    role="button"
    tabindex={if @is_selected { 0 } else { -1 }}
    aria-label="{bed.label(place)}: {contents(plot)}"
    aria-description={aim_words(plot)}
    aria-pressed={@is_selected}
    on.click={tending.select(place)}
    on.keydown={step_selection(event)}
  >
    <rect x="-69" y="-19" width="138" height="45"/>
    <ellipse rx="44" ry="15" cy="4"/>
    match plot {
      :bare => <path class="plus" d="M-6 4h12M0 0v8"/>
      :sown(_) => <path class="marker" d="M9 4v-16h13v7h-13M-3 4h.1"/>
      :standing(_) => <text y="14">{contents(plot)}</text>
    }
  </g>
}

// A reed in its place, with a light on each part of it that's sounding.
view Singer(place: Place, plant: Reed) {
  live pose = motion.poses[place]
  live tones = weather.tones.filter(tone => tone.place == place)

  <g
    id="reed-{place}"
    class="singer"
    transform="translate({layout.plot_center(place).text()})"
    role="presentation"
    aria-hidden="true"
    on.click={tending.select(place)}
  >
    <Stalk plant={plant} pose={@pose}/>
    for tone in @tones key tone.source() {
      <Song tone={tone} at={@pose.at(F64(source_height(plant, tone)) / F64(plant.green_length))}/>
    }
  </g>
}

// A target stands by an aimed reed, and gives way to the hand of "Pinch the tip" once it's ready.
view AimMark(place: Place, is_ready: Bool) {
  <g id="mark-{place}" transform="translate({layout.plot_center(place).text()})" aria-hidden="true">
    <g class="aim-mark" class.ready={is_ready}>
      <circle r="15"/>
      <g transform="translate(-12 -12)">
        <Icon name={if is_ready { icons.hand } else { icons.target }}/>
      </g>
    </g>
  </g>
}

fn source_height(plant: Reed, tone: Tone) -> Int {
  index = tone.hole else return plant.green_length
  plant.holes.get(index)?.height else plant.green_length
}

view Song(tone: Tone, at: layout.Point) {
  <g
    class="song tinted"
    class.from-hole={tone.hole is not none}
    transform="translate({at.text()})"
    style.--hue="{notes.hue_of(tone.pitch)}"
  >
    if tone.hole is none {
      <circle r={18 + min(tone.excess, 30)} fill="url(#halo)"/>
      <circle class="ring" r="30"/>
      <circle class="ring late" r="30"/>
    } else {
      <circle r="16" fill="url(#halo)"/>
    }
    <text x="11" y="-9">{notes.short_name(tone.pitch)}</text>
  </g>
}
