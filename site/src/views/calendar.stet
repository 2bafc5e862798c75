// The garden's date, and the controls that move it on. No day passes unless it's asked to.
import icons { Icon }
import ../state/tending
import ./ready { ReadyLines }

pub view Calendar() {
  live day = tending.garden.day

  <div class="calendar" role="group" aria-label="Time">
    <ReadyLines/>
    <p id="date">"Week {@day / 7 + 1}, day {@day % 7 + 1}"</p>
    <button disabled={tending.is_waiting} on.click={tending.pass_nights(1)}>
      <Icon name={icons.sunrise}/>"Next day"
    </button>
    <button disabled={tending.is_waiting} on.click={tending.pass_nights(7)}>"Next week"</button>
    <label>
      <input
        type="checkbox"
        role="switch"
        checked={tending.is_drifting}
        on.change={tending.set_drifting(checked)}
      />
      "Let days drift"
    </label>
  </div>
}

pub view News() {
  <div class="news" role="status">
    for line in tending.latest_news { <p>{line}</p> }
  </div>
}
