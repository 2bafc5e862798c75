// The bed's grid. Plots are numbered row by row, from the northwest corner.

pub const columns = 5
pub const rows = 4
pub const plot_count = columns * rows

pub type Place = Int where 0 <= it < plot_count

pub fn column_of(place: Place) -> Int { place % columns }

pub fn row_of(place: Place) -> Int { place / columns }

// The plot that's this far east and south of `place`, or none if that's off the bed.
pub fn offset(place: Place, east: Int, south: Int) -> Place? {
  proved require east.abs() <= columns and south.abs() <= columns
  claim every other: Place {
    (result == other) == (other % 5 == place % 5 + east and other / 5 == place / 5 + south)
  }

  (column, row) = (column_of(place) + east, row_of(place) + south)
  if 0 <= column < columns and 0 <= row < rows { row * columns + column } else { none }
}

// Plots are neighbors if they share a side or a corner.
pub fn are_neighbors(a: Place, b: Place) -> Bool {
  claim result
    == (a != b and any east in -1..=1 {
      any south in -1..=1 { offset(a, east, south) == b }
    })

  a != b and (column_of(a) - column_of(b)).abs() <= 1 and (row_of(a) - row_of(b)).abs() <= 1
}

// "Row 1, plot 1" is the northwest corner. Letters would be mistaken for notes.
pub fn label(place: Place) -> Text { "Row {row_of(place) + 1}, plot {column_of(place) + 1}" }

expect offset(7, 1, -1) == 3 and offset(4, 1, 0) is none and offset(17, 0, 1) is none
expect are_neighbors(0, 6) and not are_neighbors(4, 5) and not are_neighbors(0, 2)
expect label(7) == "Row 2, plot 3"
