// One reed, from sprout to dry stem. Lengths are in millimeters, and ages are in days.
import bytes { Bytes }
import json { Json }
import ./pipe { Pitch }
import ./wall { Wall, Wild }

pub const sprout_length = 160
pub const max_length = 1400

pub const seeding_age = 14
pub const grown_age = 21
pub const drying_age = 28
pub const dry_age = 42

// Water is counted in sips.
pub const max_water = 24
pub const sips_a_night = 8

// An aimed reed is given all that it can drink, and has the dew too.
const aimed_sips_a_night = sips_a_night + 1

pub const max_holes = 3
pub const lowest_hole = 120

// Every hole is at least this far below the tip.
pub const tip_margin = 40

// Any two holes are at least this far apart, waxed or not.
const hole_spacing = 40

pub type Length = Int where sprout_length <= it <= max_length
pub type Age = Int where 0 <= it <= dry_age
pub type Water = Int where 0 <= it <= max_water

// Where a seed came from. A crossed one has the numbers of its parents.
pub type Origin = wild(Wild) | crossed(mother: Size, father: Size) | gift
pub data Seed { wall: Wall, origin: Origin }

pub fn Seed.wild(kind: Wild) -> Seed { Seed { wall: kind.wall, origin: :wild(kind) } }

// The height is as it was on the green stem, before any drying.
pub data Hole { height: Int, is_waxed: Bool = false }

// A green length that a reed can grow to, the note that it would dry to, and how far off it is.
pub data Aim { length: Length, note: Pitch, days: Int }

pub table Trim | label: Str  | millimeters: Int {
  fine         | "Trim 1 mm" | 1
  coarse       | "Trim 1 cm" | 10
}

// The note that a trim would give, or why it can't be made.
pub type TrimOutcome = gives(Pitch) | not_dry | too_short | too_near_a_hole | loses_a_fixed_joint

pub table Stage | label: Str {
  growing       | "Growing"
  resting       | "Resting"
  drying        | "Drying"
  dry           | "Dry"
}

// Other files can't write these fields, so a reed changes only by the methods below.
pub type Reed {
  pub readonly number: Size,
  pub readonly seed: Seed,
  pub readonly green_length: Length = sprout_length,
  pub readonly age: Age = 0,
  pub readonly water: Water = 0,
  pub readonly is_pinched: Bool = false,
  pub readonly holes: List<Hole> = [],
  pub readonly aimed_length: Length? = none,
}
  claim @holes.size <= max_holes
  claim every hole in @holes { lowest_hole <= hole.height <= @green_length - tip_margin }
  // allow(slow-guard): a reader has already refused more than three holes.
  claim every later in 0..@holes.size {
    every earlier in 0..later {
      (@holes[earlier].height - @holes[later].height).abs() >= hole_spacing
    }
  }
  // Only a growing reed has an aim. It can get there in the time that's left, and its soil is
  // empty.
  claim if @aimed_length is some(aimed) {
    not @is_pinched
      and @age < grown_age
      and @green_length < max_length
      and @water == 0
      and is_in_reach(@green_length, @age, aimed)
  }
  claim every method { is_same_plant(old self, self) }
  claim every method except [bore_hole, set_wax] { @holes == old @holes }
  claim every method except [pinch] { @is_pinched == old @is_pinched }
  claim every method except [pass_night] { @age == old @age }
  claim every method except [pass_night, trim] { @green_length == old @green_length }
  claim every method except [trim] { @green_length >= old @green_length }
  claim every method except [set_aim, drop_aim, pinch, pass_night] {
    @aimed_length == old @aimed_length
  }

pub Reed is Json

// Bytes are for links, and a friend sees no aims.
pub Reed is Bytes { skip aimed_length }

// What has to hold between a reed and any later state of it. Above all, a pinch is permanent, and
// fixes the number of joints. Only a dry stem can have been cut shorter, and none grows again.
pub spec fn is_same_plant(before: Reed, after: Reed) -> Bool {
  after.number == before.number
    and after.seed == before.seed
    and (after.green_length >= before.green_length or after.age == dry_age)
    and (after.green_length <= before.green_length
      or (not before.is_pinched and before.age < dry_age))
    and after.age >= before.age
    and keeps_holes(before, after)
    and if before.is_pinched { after.is_pinched and after.joints() == before.joints() }
}

// A hole never closes or moves, though it may be waxed. A dry stem gets no new one.
spec fn keeps_holes(before: Reed, after: Reed) -> Bool {
  after.holes.size >= before.holes.size
    and (before.age < dry_age or after.holes.size == before.holes.size)
    and every index, hole in before.holes { after.holes[index].height == hole.height }
}

// So what holds across each change to a reed holds across any number of them.
pub proof fn stays_the_same_plant(first: Reed, second: Reed, third: Reed) {
  require is_same_plant(first, second) and is_same_plant(second, third)
  claim is_same_plant(first, third)
}

// Drying or a trim can shorten a pinched stem, but nothing can lengthen it.
pub proof fn pinched_is_never_longer(before: Reed, after: Reed) {
  require before.is_pinched and is_same_plant(before, after)
  claim after.length() <= before.length()
}

// Once a stem has stopped growing, its note can only rise.
pub proof fn drying_never_lowers(before: Reed, after: Reed) {
  require is_same_plant(before, after) and after.green_length == before.green_length
  claim after.pitch() >= before.pitch()
}

// However a reed came to be, whether it was grown, saved or linked, it has no two holes within
// README.md's 40 mm.
pub proof fn holes_are_apart(plant: Reed, one: Size, other: Size) {
  require one < plant.holes.size and other < plant.holes.size and one != other
  claim (plant.holes[one].height - plant.holes[other].height).abs() >= 40
}

// The length and the age are for planting a garden that's already under way.
pub fn Reed.new(number: Size, seed: Seed, length: Length = sprout_length, age: Age = 0) -> Reed {
  Reed { number, seed, green_length: length, age }
}

// A new joint forms each time that the tip has grown by this much.
pub fn Reed.joint_span(self) -> Int { 100 + @seed.wall.bore / 2 }

pub fn Reed.joints(self) -> Int { @green_length / @joint_span() }

pub fn Reed.is_growing(self) -> Bool {
  not @is_pinched and @age < grown_age and @green_length < max_length
}

pub fn Reed.is_in_seed(self) -> Bool { @age >= seeding_age }

pub fn Reed.stage(self) -> Stage {
  if @is_growing() { return :growing }
  if @age <= drying_age { :resting } else if @age < dry_age { :drying } else { :dry }
}

// From 0 for a green stem to 100 for a dry one.
pub fn Reed.dryness(self) -> Int {
  claim 0 <= result <= 100

  max(@age - drying_age, 0) * 100 / (dry_age - drying_age)
}

// How much the stem has shrunk, in thousandths. A thin wall loses 60 in the end, and a thick
// one 10.
fn Reed.shrinkage(self) -> Int {
  claim 0 <= result <= 60

  (60 - @seed.wall.thickness / 2) * @dryness() / 100
}

// Where a point of the green stem is today.
pub fn Reed.height_now(self, green_height: Int) -> Int {
  green_height * (1000 - @shrinkage()) / 1000
}

pub fn Reed.length(self) -> Int {
  claim 150 <= result <= @green_length
  claim if @age <= 28 { result == @green_length }
  claim if @age == 42 {
    @green_length * 94 / 100 <= result <= @green_length * 99 / 100
  }

  @height_now(@green_length)
}

pub fn Reed.pitch(self) -> Pitch {
  claim result == pipe.pitch_of(@length(), 8 + @seed.wall.bore / 5)

  pipe.pitch_of(@length(), @seed.wall.bore_mm())
}

// The air below a hole sounds as a shorter pipe does.
pub fn Reed.hole_pitch(self, index: Size) -> Pitch {
  require index < @holes.size
  claim result > @pitch()
  claim result == pipe.pitch_of(@height_now(@holes[index].height), 8 + @seed.wall.bore / 5)

  height = @height_now(@holes[index].height)
  proof pipe.longer_is_lower(height, @length(), @seed.wall.bore_mm())
  pipe.pitch_of(height, @seed.wall.bore_mm())
}

// Only a growing reed with no aim is watered by hand, and the soil holds just so much.
pub fn Reed.pour(edit self, sips: Water) {
  claim is_watered(old self, self, sips)

  if @is_growing() and not @is_aimed() { @water = min(@water + sips, max_water) }
}

pub spec fn is_watered(before: Reed, after: Reed, sips: Water) -> Bool {
  takes_water = before.is_growing() and before.aimed_length is none
  water = if takes_water { min(before.water + sips, 24) } else { before.water }
  after == Reed { ..before, water }
}

// A pinch stops a growing reed at the length that it has, and ends its aim. It does nothing to any
// other.
pub spec fn is_stopped(before: Reed, after: Reed) -> Bool {
  not after.is_growing()
    and after
      == if before.is_growing() {
        Reed { ..before, is_pinched: true, water: 0, aimed_length: none }
      } else {
        before
      }
}

pub fn Reed.pinch(edit self) {
  claim is_stopped(old self, self)

  if not @is_growing() { return }
  @is_pinched = true
  @water = 0
  @aimed_length = none
}

pub fn Reed.is_aimed(self) -> Bool { @aimed_length is not none }

// It has the length that it was aimed at, and only a pinch is wanting.
pub fn Reed.is_ready(self) -> Bool { @aimed_length == @green_length }

pub fn Reed.aim(self) -> Aim? {
  claim result?.length == @aimed_length

  @aim_for(try @aimed_length)
}

// Gives none if the reed can't grow to just that length.
pub fn Reed.aim_for(self, length: Length) -> Aim? {
  claim (result is not none)
    == (@is_growing()
      and any sips in 0..=9 * (21 - @age) { length_after(@green_length, sips) == length })
  claim if result is some(aim) {
    aim.length == length and aim.days >= 0 and (aim.days == 0) == (length == @green_length)
  }

  // Once the fewest sips have stepped over a length, more of them can't land on it.
  spec fewest = sips_between(@green_length, length)
  prove every sips in fewest + 1..=9 * (21 - @age) {
    length_after(@green_length, sips) >= length_after(@green_length, fewest)
  }

  if not @is_growing() or not is_in_reach(@green_length, @age, length) { return none }
  days = sips_between(@green_length, length).ceil_div(aimed_sips_a_night)
  Aim { length, note: @dry_pitch_at(length), days }
}

// Today's length comes first, and then the length after each further sip.
pub fn Reed.aims_in_reach(self) -> List<Aim> {
  claim every aim in result { @aim_for(aim.length) == aim }

  var found = List<Aim>(), length = @green_length
  while @aim_for(length) is some(aim) {
    found.push(aim)
    if length == max_length { break }
    length = lengthened(length, 1)
  }

  found
}

// The note that it will have once it's dry, if it stops growing at this length.
pub fn Reed.dry_pitch_at(self, length: Length) -> Pitch {
  Reed(@number, @seed, length: length, age: dry_age).pitch()
}

fn is_in_reach(length: Length, age: Age, aimed: Length) -> Bool {
  sips = sips_between(length, aimed)
  lengthened(length, sips) == aimed and sips <= aimed_sips_a_night * (grown_age - age)
}

// The fewest sips that make a stem at least as long as `aimed`.
fn sips_between(length: Length, aimed: Length) -> Int {
  claim 0 <= result <= 1400 and length_after(length, result) >= aimed
  claim every fewer in 0..result { length_after(length, fewer) < aimed }

  var sips = 0, longer = length
  while longer < aimed {
    longer = lengthened(longer, 1)
    sips += 1
  }

  sips
}

// The sips that a stem has had come off those that it needs, and the rest take it to the same
// place.
proof fn sips_count_down(length: Length, aimed: Length, drunk: Int) {
  require 0 <= drunk <= sips_between(length, aimed)

  spec longer = lengthened(length, drunk)
  claim sips_between(longer, aimed) == sips_between(length, aimed) - drunk
  claim lengthened(longer, sips_between(longer, aimed))
    == lengthened(length, sips_between(length, aimed))

  sips_add_up(length, drunk, sips_between(longer, aimed))
  sips_add_up(length, drunk, sips_between(length, aimed) - drunk)
}

// Does nothing if that length is out of reach, as it may be once another tab has passed a day.
pub fn Reed.set_aim(edit self, length: Length) {
  claim is_aimed_at(old self, self, length)

  if @aim_for(length) is none { return }
  @water = 0
  @aimed_length = length
}

pub spec fn is_aimed_at(before: Reed, after: Reed, length: Length) -> Bool {
  if before.aim_for(length) is some(offered) {
    after == Reed { ..before, water: 0, aimed_length: length } and after.aim() == offered
  } else {
    after == before
  }
}

pub fn Reed.drop_aim(edit self) {
  claim is_unaimed(old self, self)

  @aimed_length = none
}

pub spec fn is_unaimed(before: Reed, after: Reed) -> Bool {
  after == Reed { ..before, aimed_length: none } and if before.is_aimed() { after.water == 0 }
}

// A growing reed gets one sip from the dew even in dry soil, which is why it takes a pinch to hold
// a note.
pub fn Reed.pass_night(edit self) {
  claim (@green_length > old @green_length) == (old @is_growing() and not old @is_ready())
  claim is_a_night_older(old self, self)
  claim is_a_day_nearer(old self, self)

  // The aim is put back in the morning, if the reed is still growing.
  last_aim = @aimed_length.take()
  if last_aim is some(aimed) {
    drunk = min(sips_between(@green_length, aimed), aimed_sips_a_night)
    proof sips_count_down(@green_length, aimed, drunk)
    @green_length = lengthened(@green_length, drunk)
  } else if @is_growing() {
    drunk = min(@water, sips_a_night)
    @green_length = lengthened(@green_length, drunk + 1)
    @water -= drunk
  }

  @age = min(@age + 1, dry_age)
  if @is_growing() { @aimed_length = last_aim } else { @water = 0 }
}

// A growing reed drinks up to eight sips and the dew, and any other keeps its length. An aimed one
// takes nine, or just those that it needs, and keeps its aim until it stops growing.
pub spec fn is_a_night_older(before: Reed, after: Reed) -> Bool {
  drunk = min(before.water, 8)
  sips = if before.is_growing() { drunk + 1 } else { 0 }
  length = if before.aimed_length is some(aimed) {
    min(length_after(before.green_length, 9), aimed)
  } else {
    length_after(before.green_length, sips)
  }

  after.green_length == length
    and after.aimed_length == (if after.is_growing() { before.aimed_length } else { none })
    and after.water == (if after.is_growing() { before.water - drunk } else { 0 })
    and after.age == min(before.age + 1, 42)
    and after.is_pinched == before.is_pinched
}

// No night carries a reed past its aim, or changes the aim. The reed has that length just when the
// days that it was offered have run out, and the aim ends overnight only if it has.
pub spec fn is_a_day_nearer(before: Reed, after: Reed) -> Bool {
  if before.aim() is some(aim) {
    after.green_length <= aim.length
      and (after.green_length == aim.length) == (aim.days <= 1)
      and if after.is_growing() {
        after.aim() == Aim { ..aim, days: max(aim.days - 1, 0) }
      } else {
        after.green_length == aim.length
      }
  }
}

// A reed that stops at the length that it was offered dries to that very note, and has it until
// it's trimmed.
pub proof fn dries_to_its_aim(before: Reed, offer: Aim, after: Reed) {
  require before.aim_for(offer.length) == offer and is_same_plant(before, after)
  require after.green_length == offer.length and after.age == 42
  claim after.pitch() == offer.note
}

spec fn length_after(length: Length, sips: Int) -> Int {
  claim length <= result <= 1400

  if sips <= 0 { return length }
  earlier = length_after(length, sips - 1)
  min(earlier + earlier / 64, 1400)
}

proof fn sips_add_up(length: Length, first: Int, then: Int) {
  require first >= 0 and then >= 0
  claim length_after(length_after(length, first), then) == length_after(length, first + then)

  if then > 0 { sips_add_up(length, first, then - 1) }
}

// No sip is wasted, until the stem has its full length.
pub proof fn more_water_is_longer(length: Length, fewer: Int, more: Int) {
  require 0 <= fewer < more
  claim length_after(length, more) > length_after(length, fewer)
    or length_after(length, more) == 1400
}

// Each sip adds a sixty-fourth, which lowers the note by about a quarter of a semitone.
fn lengthened(length: Length, sips: Int) -> Length {
  claim result == length_after(length, sips)
  claim result >= length
  claim if sips > 0 and length < max_length { result > length }

  var longer = length
  for sip in 0..sips {
    invariant longer >= length and (sip == 0 or length == max_length or longer > length)

    longer = min(longer + longer / 64, max_length)
  }

  longer
}

// A beetle gives up if the stem is dry or full of holes, or if there's no room at that height.
pub fn Reed.bore_hole(edit self, height: Int) {
  claim identical(self, Reed { ..old self, holes: @holes })
  claim @holes == old @holes or @holes == old @holes + [Hole { height, is_waxed: false }]

  if @age == dry_age or @holes.size == max_holes { return }
  if not (lowest_hole <= height <= @green_length - tip_margin) { return }
  if @holes.any(hole => (hole.height - height).abs() < hole_spacing) { return }
  @holes.push(Hole { height })
}

pub fn Reed.set_wax(edit self, index: Size, is_waxed: Bool) {
  claim is_rewaxed(old self, self, index, is_waxed)

  if index < @holes.size { @holes[index].is_waxed = is_waxed }
}

// The hole at `index` has its wax put on or taken off, and nothing else changes.
pub spec fn is_rewaxed(before: Reed, after: Reed, index: Size, is_waxed: Bool) -> Bool {
  after.holes.size == before.holes.size
    and (after.age, after.green_length) == (before.age, before.green_length)
    and (after.water, after.is_pinched) == (before.water, before.is_pinched)
    and every other, hole in before.holes {
      after.holes[other] == if other == index { Hole { ..hole, is_waxed } } else { hole }
    }
}

// The longest green stem that would have dried to what this trim leaves.
fn Reed.green_length_after(self, cut: Trim) -> Int {
  ((@length() - cut.millimeters + 1) * 1000 - 1) / (1000 - @shrinkage())
}

pub fn Reed.outcome_of(self, cut: Trim) -> TrimOutcome {
  // A trim is refused only for a reason that's true of every stem that would dry to its length.
  claim every green: Length {
    if dried(self, green) == @length() - length_on_button(cut) {
      match result {
        :gives(_) | :not_dry => true
        :too_short => false
        :too_near_a_hole => any hole in @holes { green < hole.height + 40 }
        :loses_a_fixed_joint => @is_pinched and green / @joint_span() < @joints()
      }
    }
  }

  claim (result == :not_dry) == (@age < 42)

  if @stage() != :dry { return :not_dry }
  length = Length.of(@green_length_after(cut)) else return :too_short
  if @holes.any(hole => hole.height > length - tip_margin) { return :too_near_a_hole }
  if @is_pinched and length / @joint_span() != @joints() { return :loses_a_fixed_joint }
  :gives(@dry_pitch_at(length))
}

// Does nothing if the whole trim can't be made.
pub fn Reed.trim(edit self, cut: Trim) {
  claim is_trimmed(old self, self, cut)
  claim is_unharmed_by_trim(old self, self)

  if @outcome_of(cut) is :gives(_) { @green_length = @green_length_after(cut) }
}

// These two have README.md's figures, so that a slip in the code's is caught.
spec fn length_on_button(cut: Trim) -> Int {
  if cut == :fine { 1 } else { 10 }
}

spec fn dried(plant: Reed, green_length: Int) -> Int {
  green_length * (1000 - (60 - plant.seed.wall.thickness / 2)) / 1000
}

// A dry reed loses just the length on the button, has just the note that was shown, and counts as
// the longest green stem that dries to its new length. A refused trim changes nothing.
pub spec fn is_trimmed(before: Reed, after: Reed, cut: Trim) -> Bool {
  if before.outcome_of(cut) is :gives(shown) {
    before.age == 42
      and after == Reed { ..before, green_length: after.green_length }
      and after.length() == before.length() - length_on_button(cut)
      and after.pitch() == shown
      and dried(before, after.green_length + 1) > after.length()
  } else {
    after == before
  }
}

// A trim that does anything raises the stem's note, and no trim retunes a hole or sets a reed
// growing.
spec fn is_unharmed_by_trim(before: Reed, after: Reed) -> Bool {
  (after == before or after.pitch() > before.pitch())
    and after.stage() == before.stage()
    and after.holes == before.holes
    and every index, hole in before.holes {
      after.height_now(hole.height) == before.height_now(hole.height)
        and after.hole_pitch(index) == before.hole_pitch(index)
    }
}

// The reed as it will be, if it's left alone and no beetle comes. One that's ready drinks no more,
// so it has the note that it would if it were pinched on time.
pub fn Reed.after_nights(self, nights: Int) -> Reed {
  claim is_same_plant(self, result) and result.green_length >= @green_length

  var later = copy self
  for _ in 0..nights { later.pass_night() }

  later
}
