// The holes that beetles bore in a stem, their notes, and the wax that silences them.
part of reed

pub const max_holes = 3
pub const lowest_hole = 120

// Every hole is at least this far below the tip.
pub const tip_margin = 40

// Any two holes are at least this far apart, waxed or not.
const hole_spacing = 40

// The height is as it was on the green stem, before any drying.
pub data Hole { height: Int, is_waxed: Bool = false }

// A beetle gives up if the stem is dry or full of holes, or if there's no room at that height.
pub fn Reed.bore_hole(edit self, height: Int) {
  claim identical(self, Reed { ..old self, holes: @holes })
  claim @holes == old @holes or @holes == old @holes + [Hole { height, is_waxed: false }]

  if @age == dry_age or @holes.size == max_holes { return }
  if not (lowest_hole <= height <= @green_length - tip_margin) { return }
  if @holes.any(hole => (hole.height - height).abs() < hole_spacing) { return }
  @holes.push(Hole { height })
}

// A hole never closes or moves, though it may be waxed. A dry stem gets no new one.
spec fn keeps_holes(before: Reed, after: Reed) -> Bool {
  after.holes.size >= before.holes.size
    and (before.age < dry_age or after.holes.size == before.holes.size)
    and every index, hole in before.holes { after.holes[index].height == hole.height }
}

// However a reed came to be, whether it was grown, saved or linked, it has no two holes within
// README.md's 40 mm.
pub proof fn holes_are_apart(plant: Reed, one: Size, other: Size) {
  require one < plant.holes.size and other < plant.holes.size and one != other
  claim (plant.holes[one].height - plant.holes[other].height).abs() >= 40
}

// The air below a hole sounds as a shorter pipe does.
pub fn Reed.hole_pitch(self, index: Size) -> Pitch {
  require index < @holes.size
  claim result > @pitch()
  claim result == pipe.pitch_of(@height_now(@holes[index].height), 8 + @seed.wall.bore / 5)

  height = @height_now(@holes[index].height)
  proof pipe.longer_is_lower(height, @length(), @seed.wall.bore_mm())
  pipe.pitch_of(height, @seed.wall.bore_mm())
}

pub fn Reed.set_wax(edit self, index: Size, is_waxed: Bool) {
  claim is_rewaxed(old self, self, index, is_waxed)

  if index < @holes.size { @holes[index].is_waxed = is_waxed }
}

// The hole at `index` has its wax put on or taken off, and nothing else changes.
pub spec fn is_rewaxed(before: Reed, after: Reed, index: Size, is_waxed: Bool) -> Bool {
  after.holes.size == before.holes.size
    and (after.age, after.green_length) == (before.age, before.green_length)
    and (after.water, after.is_pinched) == (before.water, before.is_pinched)
    and every other, hole in before.holes {
      after.holes[other] == if other == index { Hole { ..hole, is_waxed } } else { hole }
    }
}
