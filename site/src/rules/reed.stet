// One reed, from sprout to dry stem. Lengths are in millimeters, and ages are in days.
// This file has what a reed is and what always holds of it, and each subject has a part in reed/.
import bytes { Bytes }
import json { Json }
import ./pipe { Pitch }
import ./wall { Wall, Wild }

part reed/growth, reed/drying, reed/aims, reed/holes, reed/trims

pub const sprout_length = 160
pub const max_length = 1400

pub const seeding_age = 14
pub const grown_age = 21
pub const drying_age = 28
pub const dry_age = 42

pub type Length = Int where sprout_length <= it <= max_length
pub type Age = Int where 0 <= it <= dry_age

// Where a seed came from. A crossed one has the numbers of its parents.
pub type Origin = wild(Wild) | crossed(mother: Size, father: Size) | gift
pub data Seed { wall: Wall, origin: Origin }

pub fn Seed.wild(kind: Wild) -> Seed { Seed { wall: kind.wall, origin: :wild(kind) } }

pub table Stage | label: Str {
  growing       | "Growing"
  resting       | "Resting"
  drying        | "Drying"
  dry           | "Dry"
}

// Only this file and its parts can write these fields, so a reed changes only by their methods.
pub type Reed {
  pub readonly number: Size,
  pub readonly seed: Seed,
  pub readonly green_length: Length = sprout_length,
  pub readonly age: Age = 0,
  pub readonly water: Water = 0,
  pub readonly is_pinched: Bool = false,
  pub readonly holes: List<Hole> = [],
  pub readonly aimed_length: Length? = none,
}
  claim @holes.size <= max_holes
  claim every hole in @holes { lowest_hole <= hole.height <= @green_length - tip_margin }
  // allow(slow-guard): a reader has already refused more than three holes.
  claim every later in 0..@holes.size {
    every earlier in 0..later {
      (@holes[earlier].height - @holes[later].height).abs() >= hole_spacing
    }
  }
  // Only a growing reed has an aim. It can get there in the time that's left, and its soil is
  // empty.
  claim if @aimed_length is some(aimed) {
    not @is_pinched
      and @age < grown_age
      and @green_length < max_length
      and @water == 0
      and is_in_reach(@green_length, @age, aimed)
  }
  claim every method { is_same_plant(old self, self) }
  claim every method except [bore_hole, set_wax] { @holes == old @holes }
  claim every method except [pinch] { @is_pinched == old @is_pinched }
  claim every method except [pass_night] { @age == old @age }
  claim every method except [pass_night, trim] { @green_length == old @green_length }
  claim every method except [trim] { @green_length >= old @green_length }
  claim every method except [set_aim, drop_aim, pinch, pass_night] {
    @aimed_length == old @aimed_length
  }

pub Reed is Json

// Bytes are for links, and a friend sees no aims.
pub Reed is Bytes { skip aimed_length }

// What has to hold between a reed and any later state of it. Above all, a pinch is permanent, and
// fixes the number of joints. Only a dry stem can have been cut shorter, and none grows again.
pub spec fn is_same_plant(before: Reed, after: Reed) -> Bool {
  after.number == before.number
    and after.seed == before.seed
    and (after.green_length >= before.green_length or after.age == dry_age)
    and (after.green_length <= before.green_length
      or (not before.is_pinched and before.age < dry_age))
    and after.age >= before.age
    and keeps_holes(before, after)
    and if before.is_pinched { after.is_pinched and after.joints() == before.joints() }
}

// So what holds across each change to a reed holds across any number of them.
pub proof fn stays_the_same_plant(first: Reed, second: Reed, third: Reed) {
  require is_same_plant(first, second) and is_same_plant(second, third)
  claim is_same_plant(first, third)
}

// The length and the age are for planting a garden that's already under way.
pub fn Reed.new(number: Size, seed: Seed, length: Length = sprout_length, age: Age = 0) -> Reed {
  Reed { number, seed, green_length: length, age }
}

// A new joint forms each time that the tip has grown by this much.
pub fn Reed.joint_span(self) -> Int { 100 + @seed.wall.bore / 2 }

pub fn Reed.joints(self) -> Int { @green_length / @joint_span() }

pub fn Reed.is_in_seed(self) -> Bool { @age >= seeding_age }

pub fn Reed.stage(self) -> Stage {
  if @is_growing() { return :growing }
  if @age <= drying_age { :resting } else if @age < dry_age { :drying } else { :dry }
}

pub fn length_text(millimeters: Int) -> Text { "{millimeters / 10}.{millimeters % 10} cm" }
