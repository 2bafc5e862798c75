// How water lengthens a reed night by night, and how a pinch stops it. Water is counted in sips.
part of reed

pub const max_water = 24
pub const sips_a_night = 8

pub type Water = Int where 0 <= it <= max_water

// Each sip adds a sixty-fourth, which lowers the note by about a quarter of a semitone.
fn lengthened(length: Length, sips: Int) -> Length {
  claim result == length_after(length, sips)
  claim result >= length
  claim if sips > 0 and length < max_length { result > length }

  var longer = length
  for sip in 0..sips {
    invariant longer >= length and (sip == 0 or length == max_length or longer > length)

    longer = min(longer + longer / 64, max_length)
  }

  longer
}

spec fn length_after(length: Length, sips: Int) -> Int {
  claim length <= result <= 1400

  if sips <= 0 { return length }
  earlier = length_after(length, sips - 1)
  min(earlier + earlier / 64, 1400)
}

// No sip is wasted, until the stem has its full length.
pub proof fn more_water_is_longer(length: Length, fewer: Int, more: Int) {
  require 0 <= fewer < more
  claim length_after(length, more) > length_after(length, fewer)
    or length_after(length, more) == 1400
}

pub fn Reed.is_growing(self) -> Bool {
  not @is_pinched and @age < grown_age and @green_length < max_length
}

// Only a growing reed with no aim is watered by hand, and the soil holds just so much.
pub fn Reed.pour(edit self, sips: Water) {
  claim is_watered(old self, self, sips)

  if @is_growing() and not @is_aimed() { @water = min(@water + sips, max_water) }
}

pub spec fn is_watered(before: Reed, after: Reed, sips: Water) -> Bool {
  takes_water = before.is_growing() and before.aimed_length is none
  water = if takes_water { min(before.water + sips, 24) } else { before.water }
  after == Reed { ..before, water }
}

// A growing reed gets one sip from the dew even in dry soil, which is why it takes a pinch to hold
// a note.
pub fn Reed.pass_night(edit self) {
  claim (@green_length > old @green_length) == (old @is_growing() and not old @is_ready())
  claim is_a_night_older(old self, self)
  claim is_a_day_nearer(old self, self)

  // Only a growing reed may have an aim, and that has to hold even while `is_growing` is asked.
  // This may be its last night of growth, so the aim is set aside until that's known.
  last_aim = @aimed_length.take()
  if last_aim is some(aimed) {
    drunk = min(sips_between(@green_length, aimed), aimed_sips_a_night)
    proof sips_count_down(@green_length, aimed, drunk)
    @green_length = lengthened(@green_length, drunk)
  } else if @is_growing() {
    drunk = min(@water, sips_a_night)
    @green_length = lengthened(@green_length, drunk + 1)
    @water -= drunk
  }

  @age = min(@age + 1, dry_age)
  if @is_growing() { @aimed_length = last_aim } else { @water = 0 }
}

// A growing reed drinks up to eight sips and the dew, and any other keeps its length. An aimed one
// takes nine, or just those that it needs, and keeps its aim until it stops growing.
pub spec fn is_a_night_older(before: Reed, after: Reed) -> Bool {
  drunk = min(before.water, 8)
  sips = if before.is_growing() { drunk + 1 } else { 0 }
  length = if before.aimed_length is some(aimed) {
    min(length_after(before.green_length, 9), aimed)
  } else {
    length_after(before.green_length, sips)
  }

  after.green_length == length
    and after.aimed_length == (if after.is_growing() { before.aimed_length } else { none })
    and after.water == (if after.is_growing() { before.water - drunk } else { 0 })
    and after.age == min(before.age + 1, 42)
    and after.is_pinched == before.is_pinched
}

// The reed as it will be, if it's left alone and no beetle comes. One that's ready drinks no more,
// so it has the note that it would if it were pinched on time.
pub fn Reed.after_nights(self, nights: Int) -> Reed {
  claim is_same_plant(self, result) and result.green_length >= @green_length

  var later = copy self
  for _ in 0..nights { later.pass_night() }

  later
}

pub fn Reed.pinch(edit self) {
  claim is_stopped(old self, self)

  if not @is_growing() { return }
  @is_pinched = true
  @water = 0
  @aimed_length = none
}

// A pinch stops a growing reed at the length that it has, and ends its aim. It does nothing to any
// other.
pub spec fn is_stopped(before: Reed, after: Reed) -> Bool {
  not after.is_growing()
    and after
      == if before.is_growing() {
        Reed { ..before, is_pinched: true, water: 0, aimed_length: none }
      } else {
        before
      }
}

// Drying or a trim can shorten a pinched stem, but nothing can lengthen it.
pub proof fn pinched_is_never_longer(before: Reed, after: Reed) {
  require before.is_pinched and is_same_plant(before, after)
  claim after.length() <= before.length()
}
