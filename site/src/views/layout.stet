// Where things are in the picture of the garden, which looks north across the bed. Distant reeds
// aren't drawn smaller, so that heights can be compared by eye.
import ../rules/bed { Place }
import ../rules/wind { Direction }

pub const width = 900.0
pub const height = 580.0
pub const units_a_millimeter = 0.23

pub data Point { x: F64 = 0.0, y: F64 = 0.0 }

// Each row is set a little to one side of the next, so that no stem hides another.
pub fn ground(column: F64, row: F64) -> Point {
  Point { x: 226.0 + column * 138.0 - row * 34.5, y: 372.0 + row * 45.0 }
}

pub fn plot_center(place: Place) -> Point {
  ground(F64(bed.column_of(place)), F64(bed.row_of(place)))
}

// The way that a wind travels across the picture, as a step of length 1.
pub fn heading(from: Direction) -> Point {
  (start, end) = (ground(F64(from.eastward), F64(from.southward)), ground(0.0, 0.0))
  (x, y) = (end.x - start.x, end.y - start.y)
  Point { x: x / x.hypot(y), y: y / x.hypot(y) }
}

// A point as a path writes it.
pub fn Point.text(self) -> Text { "{@x.to_fixed(1)} {@y.to_fixed(1)}" }

pub fn Point.moved(self, right: F64, down: F64) -> Point { Point { x: @x + right, y: @y + down } }

// A number from 0 to 1 that looks random, and is always the same for the same `n`.
pub fn scatter(n: Int) -> F64 { ((F64(n) * 12.9898 + 4.1).sin() * 43758.5453).floor_mod(1.0) }

expect heading(:west) == Point { x: 1.0, y: 0.0 } and heading(:north).y > 0.0
