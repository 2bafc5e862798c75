// The garden's date, and the controls that move it on. No day passes unless it's asked to.
import icons { Icon }
import ../rules/names
import ../state/tending
import ./inspector

pub view Calendar() {
  live day = tending.garden.day

  <div class="calendar" role="group" aria-label="Time">
    <div class="ready-reeds" aria-live="polite">
      for (place, plant) in tending.garden.ready_reeds() key place {
        <button class="link" on.click={inspector.go_to_pinch(place)}>
          "{names.of(plant.number)} is ready to pinch."
        </button>
      }
    </div>
    <p id="date">"Week {@day / 7 + 1}, day {@day % 7 + 1}"</p>
    <button disabled={tending.is_waiting} on.click={tending.pass_nights(1)}>
      <Icon name={icons.sunrise}/>"Next day"
    </button>
    <button disabled={tending.is_waiting} on.click={tending.pass_nights(7)}>"Next week"</button>
    <label>
      <input
        type="checkbox"
        role="switch"
        checked={tending.is_drifting}
        on.change={tending.set_drifting(checked)}
      />
      "Let days drift"
    </label>
  </div>
}

pub view News() {
  <div class="news" role="status">
    for line in tending.latest_news { <p>{line}</p> }
  </div>
}
