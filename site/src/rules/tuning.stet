// What a reed can be tuned to, and the aims that it's offered.
import ./garden { Garden }
import ./notes { Interval }
import ./pipe { Pitch }
import ./reed { Aim, Reed }

pub const fork: Pitch = 440_000

// A reed that others can be tuned to, and the note that it counts at.
pub data Root { key number: Size, note: Pitch }

pub fn roots_for(tuned: Reed, garden: Garden) -> List<Root> {
  garden.reeds().filter_map(((_, other)) => {
    if other.number == tuned.number { return none }
    Root { number: other.number, note: try lasting_note(other) }
  })
}

// A reed that's growing with no aim has none yet.
fn lasting_note(plant: Reed) -> Pitch? {
  if plant.is_growing() { plant.aim()?.note } else { plant.dry_pitch_at(plant.green_length) }
}

// The nearest that the reed can come to this interval in each octave, where that's pure. Lengths
// are tried from the shortest, which puts the highest offer first and gives a tie to the shorter.
pub fn offers(plant: Reed, interval: Interval, root: Pitch) -> List<Aim> {
  claim every offer in result { plant.aim_for(offer.length) == offer }

  var found = List<Aim>()
  for aim in plant.aims_in_reach() {
    if not interval.is_pure(aim.note, root) { continue }
    if found.last() is some(rival) and is_same_octave(rival.note, aim.note) {
      if interval.miss(aim.note, root).abs() >= interval.miss(rival.note, root).abs() { continue }
      _ = found.pop()
    }

    found.push(aim)
  }

  found
}

// Two notes that are both pure in one interval are either very close, or about an octave or more
// apart.
fn is_same_octave(higher: Pitch, lower: Pitch) -> Bool { higher - lower < lower / 2 }
