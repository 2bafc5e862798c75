// The garden, which is kept in the browser, and the plot that the gardener is looking at.
import storage
import ../rules/bed { Place }
import ../rules/starter

// This is the first garden's one growing reed.
const first_place = 12

live saved = storage.slot("garden", starter.garden())

pub live garden = @saved.value
pub var selected: Place = first_place

pub fn select(place: Place) { @selected = place }
