// The bed and the seed tin, and all that a gardener or a night can do to them.
import json { Json }
import random { Rng }
import ./bed { Place, plot_count }
import ./reed { Length, Reed, Seed, Trim, Water }
import ./wall { Wall, Wild }

pub const tin_size = 12

pub type Plot = bare | sown(Seed) | standing(Reed)

pub type Garden {
  pub readonly plots: List<Plot>,
  pub readonly tin: List<Seed> = [],
  pub readonly day: Size = 0,

  // Each reed is numbered as it sprouts.
  next_number: Int,
}
  claim @next_number >= 0
  claim @plots.size == plot_count and @tin.size <= tin_size
  claim every method except [clear] { keeps_reeds(old self, self) }
  claim every method except [clear, trim] { cuts_no_stem(old self, self) }

pub Garden is Json

// A reed stays where it is until it's cut, and its pinch is never undone. A sown seed stays too,
// until it sprouts.
pub spec fn keeps_reeds(before: Garden, after: Garden) -> Bool {
  every place in 0..plot_count {
    later = after.plots[place]
    match before.plots[place] {
      :bare => true
      :sown(seed) => later == :sown(seed) or (later is :standing(sprout) and sprout.seed == seed)
      :standing(was) => later is :standing(now) and reed.is_same_plant(was, now)
    }
  }
}

pub spec fn cuts_no_stem(before: Garden, after: Garden) -> Bool {
  every place in 0..plot_count {
    if before.plots[place] is :standing(was) and after.plots[place] is :standing(now) {
      now.green_length >= was.green_length
    }
  }
}

// Only this plot may differ, and the tin and the date are as they were.
pub spec fn changes_only(place: Place, before: Garden, after: Garden) -> Bool {
  after.tin == before.tin and keeps_other_plots(place, before, after)
}

pub spec fn keeps_other_plots(place: Place, before: Garden, after: Garden) -> Bool {
  (after.day, after.next_number) == (before.day, before.next_number)
    and every other in 0..plot_count { other == place or after.plots[other] == before.plots[other] }
}

// Only the reed in this plot changes, and in the way that `is_changed` says. If the plot has no
// reed, nothing changes.
pub spec fn changes_only_reed(
  place: Place,
  before: Garden,
  after: Garden,
  is_changed: fn(Reed, Reed) -> Bool,
) -> Bool {
  changes_only(place, before, after)
    and if before.plots[place] is :standing(was) {
      after.plots[place] is :standing(now) and is_changed(was, now)
    } else {
      after.plots[place] == before.plots[place]
    }
}

// A garden with these reeds in these places, and every other plot bare.
pub fn Garden.new(reeds: [(Place, Reed)]) -> Garden {
  var plots = List.filled(plot_count, Plot.bare), next_number = 0
  for (place, plant) in reeds {
    plots[place] = :standing(plant)
    next_number = max(next_number, plant.number + 1)
  }

  Garden { plots, next_number }
}

pub fn Garden.reed_at(self, place: Place) -> Reed? {
  claim match result {
    some(plant) => @plots[place] == :standing(plant)
    none => @plots[place] is not :standing(_)
  }

  if @plots[place] is :standing(plant) { plant } else { none }
}

pub fn Garden.reeds(self) -> List<(Place, Reed)> {
  var found = List<(Place, Reed)>()
  for place in 0..plot_count {
    if @plots[place] is :standing(plant) { found.push((place, plant)) }
  }

  found
}

// The reed with the lowest note, which the others are tuned against.
pub fn Garden.deepest(self) -> Reed? {
  @reeds().map(((_, plant)) => copy plant).min_by(plant => plant.pitch())
}

// The reed that will be the deepest, as it will be then, if the garden is left alone but for
// pinching aimed reeds on time. Luck only decides about beetles, which don't change a stem's own
// note.
pub fn Garden.deepest_after(self, nights: Int) -> Reed? {
  var later = copy self
  for _ in 0..nights {
    for (place, _) in later.ready_reeds() { later.pinch(place) }
    later.pass_night(0)
  }

  later.deepest()
}

pub fn Garden.ready_reeds(self) -> List<(Place, Reed)> {
  @reeds().filter(((_, plant)) => plant.is_ready())
}

// The pinch is the gardener's to make, so the days wait while any reed is ready.
pub fn Garden.is_waiting(self) -> Bool {
  claim result == any plot in @plots {
    plot is :standing(plant) and plant.is_growing() and plant.aimed_length == plant.green_length
  }

  @plots.any(plot => plot is :standing(plant) and plant.is_ready())
}

pub fn Garden.sow_wild(edit self, place: Place, kind: Wild) {
  claim changes_only(place, old self, self)
  claim @plots[place]
    == if old @plots[place] is :bare { Plot.sown(Seed.wild(kind)) } else { old @plots[place] }

  if @plots[place] is :bare { @plots[place] = :sown(Seed.wild(kind)) }
}

// A seed leaves the tin only by going into the ground.
pub fn Garden.sow_saved(edit self, place: Place, seed: Seed) {
  claim if old @plots[place] is :bare and old @tin.has(seed) {
    @plots[place] == :sown(seed)
      and is_permutation(@tin + [seed], old @tin)
      and keeps_other_plots(place, old self, self)
  } else {
    identical(self, old self)
  }

  if @plots[place] is not :bare { return }
  index = @tin.find(seed) else return
  @plots[place] = :sown(@tin.remove(index))
}

pub fn Garden.pour(edit self, place: Place, sips: Water) {
  claim changes_only_reed(place, old self, self, (was, now) => reed.is_watered(was, now, sips))

  if edit @plots[place] is :standing(plant) { plant.pour(sips) }
}

pub fn Garden.set_aim(edit self, place: Place, length: Length) {
  claim changes_only_reed(place, old self, self, (was, now) => reed.is_aimed_at(was, now, length))

  if edit @plots[place] is :standing(plant) { plant.set_aim(length) }
}

pub fn Garden.drop_aim(edit self, place: Place) {
  claim changes_only_reed(place, old self, self, (was, now) => reed.is_unaimed(was, now))

  if edit @plots[place] is :standing(plant) { plant.drop_aim() }
}

pub fn Garden.pinch(edit self, place: Place) {
  claim changes_only_reed(place, old self, self, (was, now) => reed.is_stopped(was, now))

  if edit @plots[place] is :standing(plant) { plant.pinch() }
}

pub fn Garden.set_wax(edit self, place: Place, hole: Size, is_waxed: Bool) {
  claim changes_only_reed(
    place,
    old self,
    self,
    (was, now) => reed.is_rewaxed(was, now, hole, is_waxed),
  )

  if edit @plots[place] is :standing(plant) { plant.set_wax(hole, is_waxed) }
}

// Does nothing unless the plot holds just the reed that was seen. Another tab may have trimmed or
// replaced it, and then the trim wouldn't give the note that was shown.
pub fn Garden.trim(edit self, place: Place, seen: Reed, cut: Trim) {
  claim changes_only_reed(
    place,
    old self,
    self,
    (was, now) => is_trimmed_if_seen(was, now, seen, cut),
  )

  if edit @plots[place] is :standing(plant) and plant == seen { plant.trim(cut) }
}

pub spec fn is_trimmed_if_seen(was: Reed, now: Reed, seen: Reed, cut: Trim) -> Bool {
  if was == seen { reed.is_trimmed(was, now, cut) } else { now == was }
}

// Cuts down or digs up what's in one plot, and touches no other.
pub fn Garden.clear(edit self, place: Place) {
  claim @plots[place] is :bare and changes_only(place, old self, self)

  @plots[place] = :bare
}

// Both parents have to be in seed, and the father is a neighbor or the mother herself.
pub fn Garden.can_cross(self, mother: Place, father: Place) -> Bool {
  claim result
    == (@plots[mother] is :standing(first)
      and first.age >= 14
      and @plots[father] is :standing(second)
      and second.age >= 14
      and (mother % 5 - father % 5).abs() <= 1
      and (mother / 5 - father / 5).abs() <= 1)

  (mother == father or bed.are_neighbors(mother, father))
    and (@reed_at(mother)?.is_in_seed() else false)
    and (@reed_at(father)?.is_in_seed() else false)
}

pub fn Garden.is_tin_full(self) -> Bool { @tin.size == tin_size }

// Returns false if the two can't be crossed, or if the tin is full.
pub fn Garden.save_seed(edit self, mother: Place, father: Place, luck: Int) -> Bool {
  claim result == (old @can_cross(mother, father) and old @tin.size < 12)
  claim if not result { identical(self, old self) }
  claim identical(self, Garden { ..old self, tin: @tin })
  claim if result {
    @tin.size == old @tin.size + 1
      and @tin[..@tin.size - 1] == old @tin
      and @plots[mother] is :standing(first)
      and @plots[father] is :standing(second)
      and wall.takes_after(@tin[@tin.size - 1].wall, first.seed.wall, second.seed.wall)
  }

  if not @can_cross(mother, father) or @is_tin_full() { return false }
  (:standing(bearer), :standing(partner)) = (@plots[mother], @plots[father]) else never
  var rng = random.new(luck)
  crossed = wall.cross(bearer.seed.wall, partner.seed.wall, edit rng)
  @tin.push(Seed { wall: crossed, origin: :crossed(bearer.number, partner.number) })
  true
}

// Keeps a seed from a friend's reed. Returns false if the tin is full.
pub fn Garden.accept_gift(edit self, gift: Wall) -> Bool {
  claim result == (old @tin.size < 12)
  claim @tin == if result { old @tin + [Seed { wall: gift, origin: :gift }] } else { old @tin }
  claim identical(self, Garden { ..old self, tin: @tin })

  if @is_tin_full() { return false }
  @tin.push(Seed { wall: gift, origin: :gift })
  true
}

// Throws away the seed that was seen at this position, or returns false if it has gone. Seeds only
// move up the tin, so one just like it that's further down is another seed.
pub fn Garden.discard_seed(edit self, seed: Seed, seen_at: Size) -> Bool {
  claim result == any index, held in old @tin { index <= seen_at and held == seed }
  claim if result { is_permutation(@tin + [seed], old @tin) } else { @tin == old @tin }
  claim identical(self, Garden { ..old self, tin: @tin })

  index =
    @tin[..min(seen_at + 1, @tin.size)].find_last_where(held => held == seed) else return false
  _ = @tin.remove(index)
  true
}

// Overnight a seed sprouts with the wall that it had, and a reed lengthens just if it's growing. A
// beetle may open one new hole in it, and the old ones keep their wax.
spec fn is_next_morning(before: Plot, after: Plot) -> Bool {
  match before {
    :bare => after is :bare
    :sown(seed) => after is :standing(sprout) and sprout == Reed(sprout.number, seed)
    :standing(was) => after is :standing(now)
      and reed.is_a_night_older(was, now)
      and reed.is_a_day_nearer(was, now)
      and (now.green_length > was.green_length) == was.is_growing()
      and was.holes.size <= now.holes.size <= was.holes.size + 1
      and every index, hole in now.holes {
        if index < was.holes.size { hole == was.holes[index] } else { not hole.is_waxed }
      }
  }
}

pub fn Garden.pass_night(edit self, luck: Int) {
  claim if old @is_waiting() {
    identical(self, old self)
  } else {
    @day == old @day + 1
      and @tin == old @tin
      and every place in 0..plot_count { is_next_morning(old @plots[place], @plots[place]) }
  }

  if @is_waiting() { return }
  var rng = random.new(luck)
  for place in 0..plot_count {
    match edit @plots[place] {
      :bare => {}
      :sown(seed) => {
        @plots[place] = :standing(Reed(@next_number, seed))
        @next_number += 1
      }
      :standing(plant) => {
        plant.pass_night()
        risk_beetle(edit plant, edit rng)
      }
    }
  }

  @day += 1
}

// A beetle tries the thinnest wall on one night in 20, and the thickest on one in 100.
fn risk_beetle(edit plant: Reed, edit rng: Rng) {
  if rng.below(1000) >= 50 - plant.seed.wall.thickness * 2 / 5 { return }
  plant.bore_hole(plant.green_length * rng.between(30, 85) / 100)
}
