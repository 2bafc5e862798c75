// The lines that name the ready reeds, each of which brings "Pinch the tip" into view. ready.css
// makes the room for that.
import browser
import ../rules/bed { Place }
import ../rules/names
import ../state/tending
import ./inspector

pub view ReadyLines() {
  <div class="ready-reeds" aria-live="polite">
    for (place, plant) in tending.garden.ready_reeds() key place {
      <button class="link" on.click={go_to_pinch(place)}>
        "{names.of(plant.number)} is ready to pinch."
      </button>
    }
  </div>
}

fn go_to_pinch(place: Place) {
  tending.select(place)
  inspector.open_tend()
  show_pinch()
}

// Scrolls to "Pinch the tip", unless all of it can be seen. The focus stays where it is, or a
// second Enter would pinch.
action show_pinch() {
  restart if running

  await next_draw()
  button = document.get_element_by_id("pinch") else return
  if not is_in_full_view(button) { button.scroll_into_view(block: :end) }
}

// Whatever covers part of the button covers a corner. They're rounded, so this looks beside each.
fn is_in_full_view(button: Element) -> Bool {
  box = button.get_bounding_client_rect()
  [box.left + 10.0, box.right - 10.0].all(
    x => [box.top, box.bottom - 1.0].all(y => button.contains(document.element_from_point(x, y)))
  )
}
