// How a stem shrinks as it dries, and the length and the note that it has on any day.
part of reed

const fully_dry = 100

// From 0 for a green stem to 100 for a dry one.
pub fn Reed.dryness(self) -> Int {
  claim 0 <= result <= 100

  max(@age - drying_age, 0) * fully_dry / (dry_age - drying_age)
}

// How much a stem has shrunk, in thousandths. A thin wall loses 60 in the end, and a thick one 10.
fn shrinkage(stem_wall: Wall, dryness: Int) -> Int {
  proved require 0 <= dryness <= fully_dry
  claim 0 <= result <= 60

  (60 - stem_wall.thickness / 2) * dryness / fully_dry
}

fn shrunk(green_height: Int, thousandths: Int) -> Int { green_height * (1000 - thousandths) / 1000 }

// Where a point of the green stem is today.
pub fn Reed.height_now(self, green_height: Int) -> Int {
  shrunk(green_height, shrinkage(@seed.wall, @dryness()))
}

pub fn Reed.length(self) -> Int {
  claim 150 <= result <= @green_length
  claim if @age <= 28 { result == @green_length }
  claim if @age == 42 {
    @green_length * 94 / 100 <= result <= @green_length * 99 / 100
  }

  @height_now(@green_length)
}

pub fn Reed.pitch(self) -> Pitch {
  claim result == pipe.pitch_of(@length(), 8 + @seed.wall.bore / 5)

  pipe.pitch_of(@length(), @seed.wall.bore_mm())
}

// The note that it will have once it's dry, if it stops growing at this length.
pub fn Reed.dry_pitch_at(self, length: Length) -> Pitch {
  pipe.pitch_of(shrunk(length, shrinkage(@seed.wall, fully_dry)), @seed.wall.bore_mm())
}

// Once a stem has stopped growing, its note can only rise.
pub proof fn drying_never_lowers(before: Reed, after: Reed) {
  require is_same_plant(before, after) and after.green_length == before.green_length
  claim after.pitch() >= before.pitch()

  prove shrinkage(after.seed.wall, after.dryness()) >= shrinkage(before.seed.wall, before.dryness())

  if after.length() < before.length() {
    pipe.longer_is_lower(after.length(), before.length(), before.seed.wall.bore_mm())
  }
}
