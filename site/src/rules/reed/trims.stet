// Cutting a dry stem shorter, to raise its note.
part of reed

pub table Trim | label: Str  | millimeters: Int {
  fine         | "Trim 1 mm" | 1
  coarse       | "Trim 1 cm" | 10
}

// The note that a trim would give, or why it can't be made.
pub type TrimOutcome = gives(Pitch) | not_dry | too_short | too_near_a_hole | loses_a_fixed_joint

// The longest green stem that would have dried to what this trim leaves.
fn Reed.green_length_after(self, cut: Trim) -> Int {
  // Drying rounds down, so a stem may dry to anything short of a whole millimeter more. In
  // thousandths of a millimeter, that's the next length up, less one.
  left = @length() - cut.millimeters
  longest_unrounded = (left + 1) * 1000 - 1
  longest_unrounded / (1000 - shrinkage(@seed.wall, @dryness()))
}

pub fn Reed.outcome_of(self, cut: Trim) -> TrimOutcome {
  // A trim is refused only for a reason that's true of every stem that would dry to its length.
  claim every green: Length {
    if dried(self, green) == @length() - length_on_button(cut) {
      match result {
        :gives(_) | :not_dry => true
        :too_short => false
        :too_near_a_hole => any hole in @holes { green < hole.height + 40 }
        :loses_a_fixed_joint => @is_pinched and green / @joint_span() < @joints()
      }
    }
  }

  claim (result == :not_dry) == (@age < 42)

  if @stage() != :dry { return :not_dry }
  length = Length.of(@green_length_after(cut)) else return :too_short
  if @holes.any(hole => hole.height > length - tip_margin) { return :too_near_a_hole }
  if @is_pinched and length / @joint_span() != @joints() { return :loses_a_fixed_joint }
  :gives(@dry_pitch_at(length))
}

// Does nothing if the whole trim can't be made.
pub fn Reed.trim(edit self, cut: Trim) {
  claim is_trimmed(old self, self, cut)
  claim is_unharmed_by_trim(old self, self)

  if @outcome_of(cut) is :gives(_) { @green_length = @green_length_after(cut) }
}

// These two have README.md's figures, so that a slip in the code's is caught.
spec fn length_on_button(cut: Trim) -> Int {
  if cut == :fine { 1 } else { 10 }
}

spec fn dried(plant: Reed, green_length: Int) -> Int {
  green_length * (1000 - (60 - plant.seed.wall.thickness / 2)) / 1000
}

// A dry reed loses just the length on the button, has just the note that was shown, and counts as
// the longest green stem that dries to its new length. A refused trim changes nothing.
pub spec fn is_trimmed(before: Reed, after: Reed, cut: Trim) -> Bool {
  if before.outcome_of(cut) is :gives(shown) {
    before.age == 42
      and after == Reed { ..before, green_length: after.green_length }
      and after.length() == before.length() - length_on_button(cut)
      and after.pitch() == shown
      and dried(before, after.green_length + 1) > after.length()
  } else {
    after == before
  }
}

// A trim that does anything raises the stem's note, and no trim retunes a hole or sets a reed
// growing.
spec fn is_unharmed_by_trim(before: Reed, after: Reed) -> Bool {
  (after == before or after.pitch() > before.pitch())
    and after.stage() == before.stage()
    and after.holes == before.holes
    and every index, hole in before.holes {
      after.height_now(hole.height) == before.height_now(hole.height)
        and after.hole_pitch(index) == before.hole_pitch(index)
    }
}
