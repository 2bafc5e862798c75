// Aiming a growing reed at the length that will dry to a chosen note.
part of reed

// An aimed reed is given all that it can drink, and has the dew too.
const aimed_sips_a_night = sips_a_night + 1

// A green length that a reed can grow to, the note that it would dry to, and how far off it is.
pub data Aim { length: Length, note: Pitch, days: Int }

pub fn Reed.is_aimed(self) -> Bool { @aimed_length is not none }

// It has the length that it was aimed at, and only a pinch is wanting.
pub fn Reed.is_ready(self) -> Bool { @aimed_length == @green_length }

// The fewest sips that make a stem at least as long as `aimed`.
fn sips_between(length: Length, aimed: Length) -> Int {
  claim 0 <= result <= 1400 and length_after(length, result) >= aimed
  claim every fewer in 0..result { length_after(length, fewer) < aimed }

  var sips = 0, longer = length
  while longer < aimed {
    longer = lengthened(longer, 1)
    sips += 1
  }

  sips
}

fn is_in_reach(length: Length, age: Age, aimed: Length) -> Bool {
  sips = sips_between(length, aimed)
  lengthened(length, sips) == aimed and sips <= aimed_sips_a_night * (grown_age - age)
}

// Gives none if the reed can't grow to just that length.
pub fn Reed.aim_for(self, length: Length) -> Aim? {
  claim (result is not none)
    == (@is_growing()
      and any sips in 0..=9 * (21 - @age) { length_after(@green_length, sips) == length })
  claim if result is some(aim) {
    aim.length == length and aim.days >= 0 and (aim.days == 0) == (length == @green_length)
  }

  // Once the fewest sips have stepped over a length, more of them can't land on it.
  spec fewest = sips_between(@green_length, length)
  prove every sips in fewest + 1..=9 * (21 - @age) {
    length_after(@green_length, sips) >= length_after(@green_length, fewest)
  }

  if not @is_growing() or not is_in_reach(@green_length, @age, length) { return none }
  days = sips_between(@green_length, length).ceil_div(aimed_sips_a_night)
  Aim { length, note: @dry_pitch_at(length), days }
}

pub fn Reed.aim(self) -> Aim? {
  claim result?.length == @aimed_length

  @aim_for(try @aimed_length)
}

// Today's length comes first, and then the length after each further sip.
pub fn Reed.aims_in_reach(self) -> List<Aim> {
  claim every aim in result { @aim_for(aim.length) == aim }

  var found = List<Aim>(), length = @green_length
  while @aim_for(length) is some(aim) {
    found.push(aim)
    if length == max_length { break }
    length = lengthened(length, 1)
  }

  found
}

// Does nothing if that length is out of reach, as it may be once another tab has passed a day.
pub fn Reed.set_aim(edit self, length: Length) {
  claim is_aimed_at(old self, self, length)

  if @aim_for(length) is none { return }
  @water = 0
  @aimed_length = length
}

pub spec fn is_aimed_at(before: Reed, after: Reed, length: Length) -> Bool {
  if before.aim_for(length) is some(offered) {
    after == Reed { ..before, water: 0, aimed_length: length } and after.aim() == offered
  } else {
    after == before
  }
}

pub fn Reed.drop_aim(edit self) {
  claim is_unaimed(old self, self)

  @aimed_length = none
}

pub spec fn is_unaimed(before: Reed, after: Reed) -> Bool {
  after == Reed { ..before, aimed_length: none } and if before.is_aimed() { after.water == 0 }
}

// No night carries a reed past its aim, or changes the aim. The reed has that length just when the
// days that it was offered have run out, and the aim ends overnight only if it has.
pub spec fn is_a_day_nearer(before: Reed, after: Reed) -> Bool {
  if before.aim() is some(aim) {
    after.green_length <= aim.length
      and (after.green_length == aim.length) == (aim.days <= 1)
      and if after.is_growing() {
        after.aim() == Aim { ..aim, days: max(aim.days - 1, 0) }
      } else {
        after.green_length == aim.length
      }
  }
}

// A reed that stops at the length that it was offered dries to that very note, and has it until
// it's trimmed.
pub proof fn dries_to_its_aim(before: Reed, offer: Aim, after: Reed) {
  require before.aim_for(offer.length) == offer and is_same_plant(before, after)
  require after.green_length == offer.length and after.age == 42
  claim after.pitch() == offer.note
}

// The sips that a stem has had come off those that it needs, and the rest take it to the same
// place.
proof fn sips_count_down(length: Length, aimed: Length, drunk: Int) {
  require 0 <= drunk <= sips_between(length, aimed)

  spec longer = lengthened(length, drunk)
  claim sips_between(longer, aimed) == sips_between(length, aimed) - drunk
  claim lengthened(longer, sips_between(longer, aimed))
    == lengthened(length, sips_between(length, aimed))

  sips_add_up(length, drunk, sips_between(longer, aimed))
  sips_add_up(length, drunk, sips_between(length, aimed) - drunk)
}

proof fn sips_add_up(length: Length, first: Int, then: Int) {
  require first >= 0 and then >= 0
  claim length_after(length_after(length, first), then) == length_after(length, first + then)

  if then > 0 { sips_add_up(length, first, then - 1) }
}
