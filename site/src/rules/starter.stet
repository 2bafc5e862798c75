// The garden that a newcomer inherits. Its last keeper tuned it to the overtones of one low note.
import ./garden { Garden }
import ./reed { Age, Length, Reed, Seed }
import ./wall { Wild }

pub fn garden() -> Garden {
  Garden([
    (2, pinched(0, :horn, 1296, 42)),
    (14, pinched(1, :flute, 834, 24)),
    (10, pinched(2, :flute, 622, 20)),
    (17, with_hole(pinched(3, :shiver, 555, 26), 202)),
    (18, pinched(4, :hollow, 520, 42)),
    (8, pinched(5, :horn, 416, 22)),
    (6, pinched(6, :shiver, 353, 16)),
    (13, pinched(7, :hollow, 273, 15)),
    (7, pinched(8, :flute, 241, 15)),
    // One reed is left growing, to learn on.
    (16, Reed(9, Seed.wild(:flute), length: 305, age: 6)),
  ])
}

fn pinched(number: Size, kind: Wild, length: Length, age: Age) -> Reed {
  var plant = Reed(number, Seed.wild(kind), length: length)
  plant.pinch()
  plant.after_nights(age)
}

fn with_hole(take plant: Reed, height: Int) -> Reed {
  plant.bore_hole(height)
  plant
}
