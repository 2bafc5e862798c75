// The shape of a reed's wall, which it inherits, and which sets its tone.
import bytes { Bytes }
import json { Json }
import random { Rng }

pub type Gene = Int where 0 <= it <= 100

// A wide bore is mellow, a flare fills in the even overtones, ribs make the sound flutter, and a
// thick wall gives a pure tone but needs more wind.
pub data Wall { bore: Gene, flare: Gene, ribs: Gene, thickness: Gene }
pub Wall is Json
pub Wall is Bytes

// The kinds that grow wild in the marsh. None has an extreme gene, so those have to be bred.
pub table Wild | label: Str    | wall: Wall {
  flute        | "Marsh flute" | Wall { bore: 75, flare: 45, ribs: 15, thickness: 55 }
  hollow       | "Owl pipe"    | Wall { bore: 40, flare: 12, ribs: 25, thickness: 40 }
  horn         | "Fen horn"    | Wall { bore: 22, flare: 80, ribs: 20, thickness: 70 }
  shiver       | "Shiverstem"  | Wall { bore: 50, flare: 55, ribs: 80, thickness: 20 }
}

pub Wild is Json
pub Wild is Bytes

// How far a seedling's gene may stray beyond both of its parents'.
pub const max_mutation = 8

// This has README.md's figure and not `max_mutation`, so that a slip in that is caught.
pub spec fn is_inherited(child: Int, mother: Int, father: Int) -> Bool {
  min(mother, father) - 8 <= child <= max(mother, father) + 8
}

pub spec fn takes_after(child: Wall, mother: Wall, father: Wall) -> Bool {
  is_inherited(child.bore, mother.bore, father.bore)
    and is_inherited(child.flare, mother.flare, father.flare)
    and is_inherited(child.ribs, mother.ribs, father.ribs)
    and is_inherited(child.thickness, mother.thickness, father.thickness)
}

pub fn cross(mother: Wall, father: Wall, edit rng: Rng) -> Wall {
  claim takes_after(result, mother, father)

  Wall {
    bore: inherit(mother.bore, father.bore, edit rng),
    flare: inherit(mother.flare, father.flare, edit rng),
    ribs: inherit(mother.ribs, father.ribs, edit rng),
    thickness: inherit(mother.thickness, father.thickness, edit rng),
  }
}

fn inherit(mother: Gene, father: Gene, edit rng: Rng) -> Gene {
  claim is_inherited(result, mother, father)

  lowest = max(min(mother, father) - max_mutation, 0)
  highest = min(max(mother, father) + max_mutation, 100)
  rng.between(lowest, highest)
}

// The width of the hollow, in millimeters.
pub fn Wall.bore_mm(self) -> Int { 8 + @bore / 5 }

// A few words for how this wall sounds, such as "mellow, hollow, fluttering".
pub fn Wall.tone_words(self) -> Text {
  var words: List<Str> = [
    if @bore >= 60 { "mellow" } else if @bore >= 35 { "clear" } else { "bright" },
  ]
  if @flare <= 30 { words.push("hollow") }
  if @flare >= 70 { words.push("brassy") }
  if @ribs >= 55 { words.push("fluttering") }
  if @thickness <= 30 { words.push("breathy") }
  if @thickness >= 75 { words.push("pure") }
  words.join(", ")
}
