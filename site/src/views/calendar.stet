// The garden's date, and the controls that move it on. No day passes unless it's asked to.
import icons { Icon }
import math { tau }
import ../rules/names
import ../state/tending
import ./inspector

const days_a_moon = 28

pub view Calendar() {
  live day = tending.garden.day

  <div class="calendar" role="group" aria-label="Time">
    <div class="ready-reeds" aria-live="polite">
      for (place, plant) in tending.garden.ready_reeds() key place {
        <button class="link" on.click={inspector.go_to_pinch(place)}>
          "{names.of(plant.number)} is ready to pinch."
        </button>
      }
    </div>
    <p id="date">"Week {@day / 7 + 1}, day {@day % 7 + 1}"</p>
    <button disabled={tending.is_waiting} on.click={tending.pass_nights(1)}>
      <Icon name={icons.sunrise}/>"Next day"
    </button>
    <button disabled={tending.is_waiting} on.click={tending.pass_nights(7)}>"Next week"</button>
    <label>
      <input
        type="checkbox"
        role="switch"
        checked={tending.is_drifting}
        on.change={tending.set_drifting(checked)}
      />
      "Let days drift"
    </label>
  </div>
}

pub view News() {
  <div class="news" role="status">
    for line in tending.latest_news { <p>{line}</p> }
  </div>
}

// The first day's moon is a waxing crescent.
pub view Moon() {
  live phase = F64((tending.garden.day % days_a_moon + 5) % days_a_moon) / F64(days_a_moon)

  // The edge of the shadow is half an ellipse, which is this wide. It's negative past the half
  // moon.
  live bulge = 20.0 * (@phase * tau).cos()

  <g
    class="moon"
    transform="translate(790 150) rotate(20) scale({if @phase < 0.5 { 1 } else { -1 }} 1)"
    aria-hidden="true"
  >
    <circle r="20"/>
    <path d="M0 -20A20 20 0 0 1 0 20A{@bulge.abs().to_fixed(1)} 20 0 0 {if @bulge > 0.0 { 0 } else { 1 }} 0 -20"/>
  </g>
}
