// The steps that destroy something, each of which asks first.
import icons { Icon }
import widgets/dialog
import widgets/toasts
import ../rules/bed { Place }
import ../rules/garden { Garden, Plot }
import ../rules/names
import ../rules/reed { Seed }
import ../rules/starter
import ../state/tending
import ./seeds

pub view ClearButton(place: Place) {
  <button class="ghost small" on.click={ask_to_clear(place)}>
    if tending.garden.plots[place] is :standing(_) {
      <Icon name={icons.scissors}/>"Cut it down"
    } else {
      <Icon name={icons.shovel}/>"Dig it up"
    }
  </button>
}

action ask_to_clear(place: Place) {
  skip if running

  seen = copy tending.garden.plots[place]
  if not await confirm_clearing(place, seen) { return }
  if not tending.clear(place, seen) { toasts.show("That plot has changed, so it was left alone.") }
}

// The place is only for app.stet's claims, which tie a yes to its plot.
fn confirm_clearing(_place: Place, seen: Plot) -> Bool {
  question = if seen is :standing(plant) {
    "Cut down {names.of(plant.number)}?"
  } else {
    "Dig up this seed?"
  }

  detail = "It will be gone for good, and the plot will be bare."
  await dialog.confirm(question, detail: detail, accept: "Clear the plot", is_destructive: true)
}

pub action ask_to_discard(seed: Seed, seen_at: Size) {
  skip if running

  if not await confirm_discarding(seed) { return }
  if not tending.discard_seed(seed, seen_at) { toasts.show("That seed is no longer in the tin.") }
}

fn confirm_discarding(seed: Seed) -> Bool {
  detail = "{seeds.title_of(seed)}. {seeds.genes_text(seed.wall)}."
  await dialog.confirm(
    "Throw away this seed?",
    detail: detail,
    accept: "Throw it away",
    is_destructive: true,
  )
}

pub view StartOver() {
  <p class="hint">"Your garden is kept in this browser. Start over with:"</p>
  <button class="small" on.click={ask_to_start_over(Garden([]))}>"A bare bed"</button>
  <button class="small" on.click={ask_to_start_over(starter.garden())}>"The first garden"</button>
}

action ask_to_start_over(fresh: Garden) {
  skip if running

  detail = "All your reeds and saved seeds will be gone for good."
  if await dialog.confirm(
    "Start over?",
    detail: detail,
    accept: "Start over",
    is_destructive: true,
  ) {
    tending.start_over(fresh)
    await next_draw()
    Window.scroll_to("top")
  }
}
