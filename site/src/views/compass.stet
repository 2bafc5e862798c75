// The controls for the wind.
import math { tau }
import ../rules/wind { Direction }
import ../state/weather

pub view WindControls() {
  <section class="wind" aria-label="Wind">
    <Compass/>
    <div class="dials">
      <label>
        <span class="reading">"Wind" <b id="strength">{wind.speed_text(weather.strength)}</b></span>
        <input
          type="range"
          aria-label="Wind strength"
          aria-valuetext={wind.speed_text(weather.strength)}
          min="0"
          max="120"
          value={weather.strength}
          on.input={weather.set_strength(value)}
        />
      </label>
      <label>
        <input
          type="checkbox"
          role="switch"
          checked={weather.is_gusty}
          on.change={weather.set_gusty(checked)}
        />
        "Gusts"
      </label>
      <label>
        <input
          type="checkbox"
          role="switch"
          checked={weather.is_wandering}
          on.change={weather.set_wandering(checked)}
        />
        "Let it wander"
      </label>
    </div>
  </section>
}

view Compass() {
  <div class="compass" role="group" aria-label="Where the wind comes from">
    <svg viewBox="-30 -30 60 60" aria-hidden="true">
      <path
        d="M0 19l-9 -13l7 2v-17l-5 -5v-7l7 6l7 -6v7l-5 5v17l7 -2Z"
        transform="rotate({Int(weather.direction) * 45})"
      />
    </svg>
    for from in Direction.all { <DirectionButton from={from}/> }
  </div>
}

view DirectionButton(from: Direction) {
  live angle = F64(Int(from)) * tau / 8.0

  <button
    class="plain"
    style.left="{50.0 + 38.0 * @angle.sin()}%"
    style.top="{50.0 - 38.0 * @angle.cos()}%"
    aria-label="Wind from the {from.name}"
    aria-pressed={weather.direction == from}
    on.click={weather.blow_from(from)}
  >
    {from.letters}
  </button>
}
