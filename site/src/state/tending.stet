// The garden, which is kept in the browser, and the plot that the gardener is looking at.
import router
import storage
import tab
import ../rules/bed { Place }
import ../rules/chore { Chore }
import ../rules/garden { Garden, Plot }
import ../rules/news
import ../rules/postcard
import ../rules/reed { Length, Reed, Seed, Trim, Water }
import ../rules/starter
import ../rules/wall { Wall, Wild }

// This is the first garden's one growing reed.
const first_place = 16

const drifting_day = 3s
const visit_prefix = "visit="

// Only `:unsent` outlasts a crash. A garden that an earlier version left in `:local` is never
// written to, and stands in until there's one in `:unsent`.
live earlier = storage.slot("garden", starter.garden())

live saved =
  storage.slot("garden", @earlier.value, area: :unsent, on.outside_change: @latest_news = [])

// A link can hold a friend's garden, which is then shown in place of this browser's own.
live link_text = router.fragment().strip_prefix(visit_prefix).map(text => Text(text))
live visited = if @link_text is some(text) { postcard.read(text) } else { none }

pub live is_visiting = @visited is not none

pub live is_save_unreadable =
  @saved.is_unreadable or (@saved.found is none and @earlier.is_unreadable)

pub live is_link_damaged = @link_text is not none and not @is_visiting

// The garden that's shown and heard. Every change below is made to the saved one.
pub live garden = @visited else @saved.value
pub live is_waiting = @garden.is_waiting()
pub var selected: Place = first_place
pub var latest_news = List<Text>()
pub var is_drifting = false

// How many times a plot has been chosen, even the same one again.
pub var selection_count = 0

// What follows the "#" in a link to the garden that's shown.
pub fn link_fragment() -> Text { "{visit_prefix}{postcard.write(@garden)}" }

pub fn select(place: Place) {
  @selected = place
  @selection_count += 1
}

// Only this, `clear` and `start_over` may change the saved garden, as app.stet claims.
fn tend(job: Chore) -> ignorable Bool {
  claim Chore.carry_out(job) called

  @saved.change(it => job.carry_out(edit it))
}

pub fn sow_wild(place: Place, kind: Wild) { tend(:sow_wild(place, kind)) }

pub fn sow_saved(place: Place, seed: Seed) { tend(:sow_saved(place, seed)) }

pub fn save_seed(mother: Place, father: Place) -> Bool {
  tend(:save_seed(mother, father, new_luck()))
}

pub fn accept_gift(gift: Wall) -> Bool { tend(:accept_gift(gift)) }

// Returns false, and takes nothing, if that seed is no longer in the tin.
pub fn discard_seed(seed: Seed, seen_at: Size) -> Bool { tend(:discard_seed(seed, seen_at)) }

pub fn pour(place: Place, sips: Water) { tend(:pour(place, sips)) }

pub fn set_aim(place: Place, length: Length) { tend(:set_aim(place, length)) }

pub fn drop_aim(place: Place) { tend(:drop_aim(place)) }

pub fn pinch(place: Place) {
  claim tend(Chore.pinch(place)) called

  tend(:pinch(place))
}

pub fn set_wax(place: Place, hole: Size, is_waxed: Bool) { tend(:set_wax(place, hole, is_waxed)) }

pub fn trim(place: Place, seen: Reed, cut: Trim) {
  claim tend(Chore.trim(place, seen, cut)) called

  tend(:trim(place, seen, cut))
}

// Returns false, and leaves the plot alone, if it no longer holds the reed or seed that was seen.
pub fn clear(place: Place, seen: Plot) -> Bool {
  @saved.change(it => chore.clear_as_seen(edit it, place, seen))
}

pub fn start_over(fresh: Garden) {
  @saved.set(fresh)
  select(first_place)
  @latest_news = []
  @is_drifting = false
}

// The garden itself refuses a night once a reed is ready. If none can pass, the last news stays up.
pub fn pass_nights(count: Int) {
  if @is_waiting { return }
  before = copy @garden
  for _ in 0..count { tend(:pass_night(new_luck())) }

  @latest_news = news.between(before, @garden)
}

// The rules take their chance events from a number like this, so that they stay plain functions.
fn new_luck() -> Int { Random.below(1_000_000_000) }

pub fn set_drifting(is_on: Bool) { @is_drifting = is_on }

// A hidden tab passes no days, since its night could be saved over a pinch in another tab. The
// task also stops for a ready reed, so that the next day is a full three seconds after the wait.
task drift {
  run while @is_drifting and tab.visible and not @is_visiting and not @is_waiting

  loop {
    await sleep(drifting_day)
    pass_nights(1)
  }
}

// A garden that can't be read gives way only to the gardener, who has been warned.
task stop_drifting_if_unreadable {
  run while @is_save_unreadable

  @is_drifting = false
}
