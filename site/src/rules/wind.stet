// The wind, and how much of it reaches each reed. Speeds are in tenths of a meter a second.
import math { tau }
import ./bed { Place }
import ./garden { Garden }
import ./reed { Reed }

pub const max_speed = 150

pub type Speed = Int where 0 <= it <= max_speed

// The side that a wind comes from, clockwise, and one step across the bed toward that side.
pub table Direction | letters: Str | eastward: Int | southward: Int {
  north             | "N"          | 0             | -1
  northeast         | "NE"         | 1             | -1
  east              | "E"          | 1             | 0
  southeast         | "SE"         | 1             | 1
  south             | "S"          | 0             | 1
  southwest         | "SW"         | -1            | 1
  west              | "W"          | -1            | 0
  northwest         | "NW"         | -1            | -1
}

pub fn Direction.turned(self, eighths: Int) -> Direction {
  Direction.all[(Int(self) + eighths).floor_mod(8)]
}

pub data Wind { from: Direction, speed: Speed }

// The reed at `by` takes `percent` of the wind.
pub data Shelter { by: Place, percent: Int } where 1 <= percent <= 75

// No line across the bed has more steps than this.
const longest_line = bed.columns - 1

// The wind that a reed has to have more than, to sound. Long, wide and thick stems are slow to
// speak, and drying helps a little.
pub fn threshold(plant: Reed) -> Int {
  claim 1 <= result <= 70

  wall = plant.seed.wall
  14 + plant.length() / 60 + wall.thickness / 7 + wall.bore / 14 - plant.dryness() / 25
}

// A hole needs more wind than its stem, but none needs more than there can be.
pub fn hole_threshold(plant: Reed) -> Int {
  claim threshold(plant) < result < max_speed

  threshold(plant) + 18
}

// Whether a taller reed stands this many plots upwind of the one at `place`.
pub spec fn is_overtopped(garden: Garden, place: Place, from: Direction, steps: Int) -> Bool {
  garden.plots[place] is :standing(plant)
    and bed.offset(place, from.eastward * steps, from.southward * steps) is some(upwind)
    and garden.plots[upwind] is :standing(other)
    and other.length() > plant.length()
}

// The percentage of the wind that the reed at `other` would take from the one at `place`. It's 0
// unless that one is taller, and stands in a straight line upwind. This goes by rows and columns,
// and not by stepping across the bed as the code does.
spec fn share_taken(garden: Garden, place: Place, from: Direction, other: Place) -> Int {
  (east, south) = (other % 5 - place % 5, other / 5 - place / 5)
  is_upwind = match from {
    :north => east == 0 and south < 0
    :northeast => east > 0 and south == -east
    :east => east > 0 and south == 0
    :southeast => east > 0 and south == east
    :south => east == 0 and south > 0
    :southwest => east < 0 and south == -east
    :west => east < 0 and south == 0
    :northwest => east < 0 and south == east
  }

  (:standing(short), :standing(tall)) = (garden.plots[place], garden.plots[other]) else return 0
  if not is_upwind or tall.length() <= short.length() { return 0 }
  plots_between = max(east.abs(), south.abs()) - 1
  min(45 + (tall.length() - short.length()) / 6, 75) - 6 * plots_between
}

// A reed's shelter grows with its lead in height, and fades with distance.
fn shelter_from(garden: Garden, place: Place, from: Direction, steps: Int) -> Shelter? {
  proved require 1 <= steps <= longest_line
  claim (result is not none) == is_overtopped(garden, place, from, steps)

  upwind = try bed.offset(place, from.eastward * steps, from.southward * steps)
  :standing(plant) = garden.plots[place] else return none
  :standing(other) = garden.plots[upwind] else return none
  lead = other.length() - plant.length()
  if lead <= 0 { return none }
  Shelter { by: upwind, percent: min(45 + lead / 6, 75) - 6 * (steps - 1) }
}

// The best shelter that the reed at `place` has, or none if it stands in the open.
pub fn shelter(garden: Garden, place: Place, from: Direction) -> Shelter? {
  claim (result is not none)
    == any steps in 1..=longest_line { is_overtopped(garden, place, from, steps) }
  claim if result is some(cover) { cover.percent == share_taken(garden, place, from, cover.by) }
  claim every other: Place {
    share_taken(garden, place, from, other) <= (result?.percent else 0)
  }

  var best: Shelter? = none
  for steps in 1..=longest_line {
    found = shelter_from(garden, place, from, steps) else continue
    if found.percent > (best?.percent else 0) { best = found }
  }

  best
}

// Tall plants shelter short ones, and nothing else slows the wind.
pub fn reaching(garden: Garden, place: Place, wind: Wind) -> Speed {
  spec is_sheltered = any steps in 1..=longest_line {
    is_overtopped(garden, place, wind.from, steps)
  }

  claim if is_sheltered and wind.speed > 0 { result < wind.speed } else { result == wind.speed }
  claim result == wind.speed * (100 - (shelter(garden, place, wind.from)?.percent else 0)) / 100

  // However deep its shelter, a reed gets a quarter of the wind.
  claim result >= wind.speed / 4

  cover = shelter(garden, place, wind.from) else return wind.speed
  wind.speed * (100 - cover.percent) / 100
}

// The wind at one moment, when it's gusting by up to a quarter either way. Two swells of
// unrelated periods keep the gusts from sounding regular.
pub fn Wind.gusting(self, seconds: F64) -> Wind {
  swell = 0.16 * (seconds * tau / 7.3).sin() + 0.09 * (seconds * tau / 2.718).sin()
  speed = (F64(@speed) * (1.0 + swell)).round().to_int_clamped(0, max_speed)
  Wind { from: @from, speed }
}

pub fn speed_text(speed: Int) -> Text { "{speed / 10}.{speed % 10} m/s" }
