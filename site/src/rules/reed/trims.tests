import json
import ../samples { dry_holed_flute, dry_pinched_flute, flute, thicket }

fn green_length_once_trimmed(length: Length, cut: Trim) -> Int {
  var plant = flute(length, age: dry_age)
  plant.trim(cut)
  plant.green_length
}

// A flute dries to 967 thousandths, so both 393 mm and 394 dry to 380, and 395 dries to 381.
test green_length_once_trimmed {
  395, :fine    => 394
  394, :fine    => 392
  393, :fine    => 392
  404, :coarse  => 394
  1400, :coarse => 1389
  161, :fine    => 160
  160, :fine    => 160
  170, :coarse  => 160
  169, :coarse  => 169
}

test "a reed can't be trimmed until the day that it's dry" {
  before = flute(600, age: each(0..dry_age))
  var plant = copy before
  plant.trim(:fine)
  expect plant == before and plant.outcome_of(:fine) == :not_dry
}

test "a trim may end 40 mm above a hole, and no nearer, waxed or not" {
  var plant = dry_holed_flute(381, 340)
  plant.set_wax(0, each(false, true))
  expect plant.outcome_of(:coarse) == :too_near_a_hole
  plant.trim(:fine)
  expect plant.green_length == 380 and plant.outcome_of(:fine) == :too_near_a_hole
}

// The third joint is 411 mm up.
test "a pinched reed can be trimmed down to its top joint, and only an unpinched one past it" {
  var pinched = dry_pinched_flute(412), unpinched = flute(412, age: dry_age)
  for cut in [Trim.fine, :fine, :coarse] {
    pinched.trim(cut)
    unpinched.trim(cut)
  }

  expect (pinched.green_length, pinched.joints()) == (411, 3)
  expect Trim.all.all(cut => pinched.outcome_of(cut) == :loses_a_fixed_joint)
  expect (unpinched.green_length, unpinched.joints()) == (400, 2)
}

test "the length is given as the reason before a hole, and a hole before a joint" {
  expect dry_holed_flute(160, 120).outcome_of(:fine) == :too_short
  var plant = flute(411)
  plant.bore_hole(371)
  plant.pinch()
  expect plant.after_nights(dry_age).outcome_of(:fine) == :too_near_a_hole
}

// The green length that a trim leaves, found by trying each, or none if it can't be made.
fn model_trim(plant: Reed, millimeters: Int) -> Int? {
  wall = plant.seed.wall
  (kept, span) = (1000 - (60 - wall.thickness / 2), 100 + wall.bore / 2)
  if plant.age < 42 { return none }
  for green in reverse 160..=1400 {
    if green * kept / 1000 != plant.green_length * kept / 1000 - millimeters { continue }
    if plant.holes.any(hole => green < hole.height + 40) { return none }
    if plant.is_pinched and green / span != plant.green_length / span { return none }
    return green
  }

  none
}

test "any reed is trimmed as far as a plain search allows, and can still be saved" (luck: u8) {
  set_time_limit(120s)
  for (_, untrimmed) in thicket(luck).reeds() {
    var plant = untrimmed.after_nights(20)
    for (cut, millimeters) in [(Trim.coarse, 10), (:fine, 1)] {
      while model_trim(plant, millimeters) is some(green_length) {
        (before, outcome) = (copy plant, plant.outcome_of(cut))
        plant.trim(cut)
        expect plant == Reed { ..before, green_length } and outcome == :gives(plant.pitch())
      }

      stopped = copy plant
      plant.trim(cut)
      expect plant == stopped and plant.outcome_of(cut) is not :gives(_)
    }

    expect json.try_decode<Reed>(json.encode(plant)) == plant
  }
}
