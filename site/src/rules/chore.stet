// The changes that the page makes to a saved garden. A chore is one that keeps every reed, and
// what's proved of those holds for any that's added later.
import ./bed { Place }
import ./garden { Garden, Plot, changes_only, changes_only_reed, keeps_other_plots, keeps_reeds }
import ./reed { Length, Reed, Seed, Trim, Water }
import ./wall { Wall, Wild }

pub type Chore =
  | sow_wild(Place, Wild)
  | sow_saved(Place, Seed)
  | pour(Place, Water)
  | set_aim(Place, Length)
  | drop_aim(Place)
  | pinch(Place)
  | set_wax(Place, hole: Size, is_waxed: Bool)
  | trim(Place, seen: Reed, Trim)
  | save_seed(mother: Place, father: Place, luck: Int)
  | accept_gift(Wall)
  | discard_seed(Seed, seen_at: Size)
  | pass_night(luck: Int)

// No chore loses a reed or digs up a seed. A pinch or a trim takes effect, and only a night moves
// the date or reaches more than one plot. No night passes while a reed is ready.
spec fn is_done(chore: Chore, before: Garden, after: Garden) -> Bool {
  keeps_reeds(before, after) and match chore {
    :pinch(place) =>
      changes_only_reed(place, before, after, (was, now) => reed.is_stopped(was, now))
    :trim(place, seen, cut) => changes_only_reed(
      place,
      before,
      after,
      (was, now) => garden.is_trimmed_if_seen(was, now, seen, cut),
    )
    :sow_wild(place, _) | :pour(place, _) | :set_wax(place, _, _) =>
      changes_only(place, before, after)
    :set_aim(place, _) | :drop_aim(place) => changes_only(place, before, after)
    :sow_saved(place, _) => keeps_other_plots(place, before, after)
    :pass_night(_) => if before.is_waiting() {
      after == before
    } else {
      after.day == before.day + 1
    }
    else => after.plots == before.plots and after.day == before.day
  }
}

// A seed leaves the tin only if it's the one that's being sown or thrown away.
spec fn keeps_seeds(chore: Chore, before: Garden, after: Garden) -> Bool {
  match chore {
    :sow_saved(place, seed) => after.tin == before.tin
      or (is_permutation(after.tin + [seed], before.tin) and after.plots[place] == :sown(seed))
    :discard_seed(seed, _) =>
      after.tin == before.tin or is_permutation(after.tin + [seed], before.tin)
    else => after.tin.size >= before.tin.size and after.tin[..before.tin.size] == before.tin
  }
}

// No reed is pinched, and no wax goes on or comes off, unless that's the chore.
spec fn keeps_pinches_and_wax(chore: Chore, before: Garden, after: Garden) -> Bool {
  every place in 0..bed.plot_count {
    if before.plots[place] is :standing(was) and after.plots[place] is :standing(now) {
      (chore is :pinch(_) or now.is_pinched == was.is_pinched)
        and (chore is :set_wax(_, _, _)
          or every index, hole in was.holes { index < now.holes.size and now.holes[index] == hole })
    }
  }
}

// Only a night, or a trim in its own plot, changes a reed's length or its note. A night brings each
// aim a day nearer, and nothing else touches an aim but setting it, dropping it or a pinch.
spec fn keeps_notes_and_aims(chore: Chore, before: Garden, after: Garden) -> Bool {
  every place in 0..bed.plot_count {
    if before.plots[place] is :standing(was) and after.plots[place] is :standing(now) {
      if after.day != before.day {
        not was.is_ready() and reed.is_a_day_nearer(was, now)
      } else {
        ((chore is :trim(trimmed, _, _) and trimmed == place)
            or (now.length(), now.pitch()) == (was.length(), was.pitch()))
          and (chore is :set_aim(_, _) | :drop_aim(_) | :pinch(_) or now.aim() == was.aim())
      }
    }
  }
}

// Returns false if a seed that was meant for the tin couldn't be had, or didn't fit, or if one
// that was to be thrown away had gone.
pub fn Chore.carry_out(self, edit tended: Garden) -> Bool {
  claim is_done(self, old tended, tended)
  claim keeps_seeds(self, old tended, tended)
  claim keeps_pinches_and_wax(self, old tended, tended)
  claim keeps_notes_and_aims(self, old tended, tended)
  claim self is :trim(_, _, _) or garden.cuts_no_stem(old tended, tended)

  match self {
    :sow_wild(place, kind) => tended.sow_wild(place, kind)
    :sow_saved(place, seed) => tended.sow_saved(place, seed)
    :pour(place, sips) => tended.pour(place, sips)
    :set_aim(place, length) => tended.set_aim(place, length)
    :drop_aim(place) => tended.drop_aim(place)
    :pinch(place) => tended.pinch(place)
    :set_wax(place, hole, is_waxed) => tended.set_wax(place, hole, is_waxed)
    :trim(place, seen, cut) => tended.trim(place, seen, cut)
    :save_seed(mother, father, luck) => return tended.save_seed(mother, father, luck)
    :accept_gift(gift) => return tended.accept_gift(gift)
    :discard_seed(seed, seen_at) => return tended.discard_seed(seed, seen_at)
    :pass_night(luck) => tended.pass_night(luck)
  }

  true
}

// Clears a plot, unless it no longer holds what the gardener saw there, in which case it returns
// false. A reed's number isn't enough to go by, since a new garden's numbers start again.
pub fn clear_as_seen(edit tended: Garden, place: Place, seen: Plot) -> Bool {
  spec held = (old tended).plots[place]
  claim changes_only(place, old tended, tended)
  claim tended.plots[place] == if result { Plot.bare } else { held }
  claim if seen is :standing(was) {
    result == (held is :standing(now) and now.number == was.number and now.seed == was.seed)
  } else {
    result == (held == seen)
  }

  is_as_seen = match (seen, tended.plots[place]) {
    (:standing(was), :standing(now)) => (was.number, was.seed) == (now.number, now.seed)
    else => seen == tended.plots[place]
  }

  if is_as_seen { tended.clear(place) }
  is_as_seen
}
