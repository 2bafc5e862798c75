// Every change to a garden that needs no asking. What's proved here holds for a chore that's added
// later too.
import ./bed { Place }
import ./garden { Garden, changes_only, is_pinch_of, keeps_reeds }
import ./reed { Seed, Water }
import ./wall { Wall, Wild }

pub type Chore =
  | sow_wild(Place, Wild)
  | sow_saved(Place, Seed)
  | pour(Place, Water)
  | pinch(Place)
  | set_wax(Place, hole: Size, is_waxed: Bool)
  | save_seed(mother: Place, father: Place, luck: Int)
  | accept_gift(Wall)
  | discard_seed(Seed)
  | pass_night(luck: Int)

// No chore loses a reed or digs up a seed, a pinch takes effect, and only a night moves the date.
pub spec fn is_done(chore: Chore, before: Garden, after: Garden) -> Bool {
  keeps_reeds(before, after)
    and (if chore is :pinch(place) { is_pinch_of(place, before, after) })
    and after.day == before.day + if chore is :pass_night(_) { 1 } else { 0 }
}

// Returns false if a seed that was meant for the tin couldn't be had, or didn't fit.
pub fn Chore.carry_out(self, edit tended: Garden) -> Bool {
  claim is_done(self, old tended, tended)

  match self {
    :sow_wild(place, kind) => tended.sow_wild(place, kind)
    :sow_saved(place, seed) => tended.sow_saved(place, seed)
    :pour(place, sips) => tended.pour(place, sips)
    :pinch(place) => tended.pinch(place)
    :set_wax(place, hole, is_waxed) => tended.set_wax(place, hole, is_waxed)
    :save_seed(mother, father, luck) => return tended.save_seed(mother, father, luck)
    :accept_gift(gift) => return tended.accept_gift(gift)
    :discard_seed(seed) => tended.discard_seed(seed)
    :pass_night(luck) => tended.pass_night(luck)
  }

  true
}

// Clears a plot, unless the reed in it is no longer the one that was meant.
pub fn clear_as_meant(edit tended: Garden, place: Place, reed_number: Size?) -> Bool {
  claim changes_only(place, old tended, tended)
  claim result == ((old tended).reed_at(place)?.number == reed_number)
  claim tended.plots[place] == if result { garden.Plot.bare } else { (old tended).plots[place] }

  if tended.reed_at(place)?.number != reed_number { return false }
  tended.clear(place)
  true
}
