import json
import ./samples { dry_holed_flute, dry_pinched_flute, flute, shaped, thicket }

test "the dew alone adds one sip's growth, and water adds more" {
  var reed = flute(640)
  expect reed.after_nights(1).length() == 650
  reed.pour(2)
  expect reed.after_nights(1).length() == 670
}

test "a soaked reed drinks for three nights" {
  var reed = flute(200)
  reed.pour(20)
  reed.pour(20)
  expect [0, 1, 2, 3].map(nights => reed.after_nights(nights).water) == [24, 16, 8, 0]
}

test "a reed that's soaked every day reaches its full length within its three weeks" {
  var reed = flute(sprout_length)
  for _ in 0..grown_age - 1 {
    reed.pour(max_water)
    reed.pass_night()
  }

  expect reed.length() == max_length and reed.joints() == 10
  expect reed.stage() == :resting and reed.water == 0
}

test "a pinch holds the joints of a reed that would have grown another" {
  var reed = flute(540)
  reed.pour(8)
  expect reed.joints() == 3 and reed.after_nights(1).joints() == 4
  reed.pinch()
  reed.pour(8)
  expect reed.water == 0
  expect reed.after_nights(1).pitch() == reed.pitch()
  expect reed.after_nights(100).joints() == 3
}

test "a reed grows for three weeks, rests for one and dries for two" {
  stages = [0, 20, 21, 28, 29, 41, 42, 500].map(age => flute(200).after_nights(age).stage())
  expect stages == [:growing, :growing, :resting, :resting, :drying, :drying, :dry, :dry]
  expect not flute(200, age: 13).is_in_seed() and flute(200, age: 14).is_in_seed()
}

test "drying shortens a thin wall more than a thick one" {
  expect Reed(0, Seed.wild(:shiver), length: 1000, age: dry_age).length() == 950
  expect Reed(0, Seed.wild(:horn), length: 1000, age: dry_age).length() == 975
}

fn joints_of(length: Length, bore: wall.Gene, age: Age) -> Int {
  shaped(length, bore, 0, age: age).joints()
}

// These tables were worked out by hand from README.md's figures.
test joints_of {
  160, 100, 0  => 1
  299, 1, 0    => 2
  300, 1, 0    => 3
  300, 2, 0    => 2
  300, 0, 42   => 3
  1349, 100, 0 => 8
  1350, 100, 0 => 9
  1400, 0, 42  => 14
}

fn length_of_a_meter(thickness: wall.Gene, age: Age) -> Int {
  shaped(1000, 50, thickness, age: age).length()
}

test length_of_a_meter {
  0, 28   => 1000
  0, 29   => 996
  0, 35   => 970
  0, 41   => 945
  0, 42   => 940
  51, 42  => 965
  100, 29 => 1000
  100, 35 => 995
  100, 42 => 990
}

test "the narrowest bore adds 4 mm to a pipe, and the widest 16" {
  expect shaped(496, 0, 50).pitch() == 343_000 and shaped(484, 100, 50).pitch() == 343_000
}

test "a hole's note rises as its stem dries" {
  var reed = shaped(1000, 0, 0)
  reed.bore_hole(528)
  expect reed.hole_pitch(0) == 322_368 and reed.after_nights(dry_age).hole_pitch(0) == 343_000
}

test "a hole keeps its note while the stem grows past it" {
  var reed = flute(987)
  reed.bore_hole(487)
  expect (reed.pitch(), reed.hole_pitch(0)) == (171_500, 343_000)
  expect reed.after_nights(5).hole_pitch(0) == 343_000
}

test "a beetle needs room on a living stem" {
  var reed = flute(600), dry = flute(600, age: dry_age)
  for height in [119, 561, 300, 339, 120, 560, 450] { reed.bore_hole(height) }
  dry.bore_hole(300)
  expect reed.holes.map(hole => hole.height) == [300, 120, 560]
  expect dry.holes.is_empty()
}

test "a saved reed can't have a hole above its tip" {
  var reed = flute(600)
  reed.bore_hole(300)
  saved = json.encode(reed)
  expect json.try_decode<Reed>(saved) == reed
  expect json.try_decode<Reed>(saved.replace("300", "700")) is none
}

test "a saved reed is read just when beetles could have made its holes, in any order" {
  heights = [each(200, 300), each(160, 161, 200, 239, 240), each(120, 199, 200, 261, 279, 280, 340)]
  var grown = flute(400)
  for height in heights { grown.bore_hole(height) }

  is_waxed = each(false, true)
  holes = heights.map(height => "\{\"height\":{height},\"is_waxed\":{is_waxed}}").join(",")
  saved = json.encode(flute(400, age: dry_age)).replace(`"holes":[]`, "\"holes\":[{holes}]")
  expect json.try_decode<Reed>(saved)?.holes.size == if grown.holes.size == 3 { 3 } else { none }
}

// From 305 mm, nine sips make 346, 18 make 392, 23 make 422, 27 make 446 and 28 make 452.
fn aimed_flute(age: Age = 6) -> Reed {
  var plant = flute(305, age: age)
  plant.set_aim(422)
  plant
}

test "an aimed reed takes nine sips a night, then just those that it needs, and then none" {
  days = [0, 1, 2, 3, 4].map(nights => aimed_flute().after_nights(nights))
  expect days.map(day => day.length()) == [305, 346, 392, 422, 422]
  expect days.map(day => day.aim()?.days) == [3, 2, 1, 0, 0]
  expect days.map(day => day.is_ready()) == [false, false, false, true, true]
  expect days.all(day => day.is_growing() and day.aim()?.note == 407_363)
}

test "an aim empties the soil, and keeps it empty until it's dropped" {
  var plant = flute(305)
  plant.pour(24)
  plant.set_aim(422)
  plant.pour(4)
  expect plant.water == 0
  plant.drop_aim()
  expect plant == flute(305)
  plant.pour(4)
  plant.drop_aim()
  expect plant.water == 4
}

test "a length that's behind, between two sips or too far off can't be aimed at" {
  var plant = aimed_flute(age: 18)
  for length in [304, 421, 423, 452] { plant.set_aim(length) }
  expect plant == aimed_flute(age: 18)
  plant.set_aim(446)
  expect plant.aimed_length == 446 and not aimed_flute(age: 19).is_aimed()
}

test "a pinch ends an aim, even early, and no other can be set" {
  var plant = aimed_flute().after_nights(1)
  plant.pinch()
  plant.set_aim(346)
  expect not plant.is_aimed() and plant.after_nights(5).length() == 346
}

test "an aim ends when its reed stops there by itself, whether by age or at its full length" {
  var tall = flute(1300)
  tall.set_aim(max_length)
  (grown, full) = (aimed_flute(age: 18).after_nights(3), tall.after_nights(1))
  expect tall.is_aimed() and (grown.length(), full.length()) == (422, 1400)
  expect [grown, full].all(
    plant => not (plant.is_aimed() or plant.is_growing() or plant.is_pinched)
  )
}

test "a saved reed keeps its aim, which has to be in its reach" {
  saved = json.encode(aimed_flute())
  expect json.try_decode<Reed>(saved) == aimed_flute()
  for length in ["300", "423"] {
    expect json.try_decode<Reed>(saved.replace("422", length)) is none
  }
}

fn green_length_once_trimmed(length: Length, cut: Trim) -> Int {
  var plant = flute(length, age: dry_age)
  plant.trim(cut)
  plant.green_length
}

// A flute dries to 967 thousandths, so both 393 mm and 394 dry to 380, and 395 dries to 381.
test green_length_once_trimmed {
  395, :fine    => 394
  394, :fine    => 392
  393, :fine    => 392
  404, :coarse  => 394
  1400, :coarse => 1389
  161, :fine    => 160
  160, :fine    => 160
  170, :coarse  => 160
  169, :coarse  => 169
}

test "a reed can't be trimmed until the day that it's dry" {
  before = flute(600, age: each(0..dry_age))
  var plant = copy before
  plant.trim(:fine)
  expect plant == before and plant.outcome_of(:fine) == :not_dry
}

test "a trim may end 40 mm above a hole, and no nearer, waxed or not" {
  var plant = dry_holed_flute(381, 340)
  plant.set_wax(0, each(false, true))
  expect plant.outcome_of(:coarse) == :too_near_a_hole
  plant.trim(:fine)
  expect plant.green_length == 380 and plant.outcome_of(:fine) == :too_near_a_hole
}

// The third joint is 411 mm up.
test "a pinched reed can be trimmed down to its top joint, and only an unpinched one past it" {
  var pinched = dry_pinched_flute(412), unpinched = flute(412, age: dry_age)
  for cut in [Trim.fine, :fine, :coarse] {
    pinched.trim(cut)
    unpinched.trim(cut)
  }

  expect (pinched.green_length, pinched.joints()) == (411, 3)
  expect Trim.all.all(cut => pinched.outcome_of(cut) == :loses_a_fixed_joint)
  expect (unpinched.green_length, unpinched.joints()) == (400, 2)
}

test "the length is given as the reason before a hole, and a hole before a joint" {
  expect dry_holed_flute(160, 120).outcome_of(:fine) == :too_short
  var plant = flute(411)
  plant.bore_hole(371)
  plant.pinch()
  expect plant.after_nights(dry_age).outcome_of(:fine) == :too_near_a_hole
}

// The green length that a trim leaves, found by trying each, or none if it can't be made.
fn model_trim(plant: Reed, millimeters: Int) -> Int? {
  wall = plant.seed.wall
  (kept, span) = (1000 - (60 - wall.thickness / 2), 100 + wall.bore / 2)
  if plant.age < 42 { return none }
  for green in reverse 160..=1400 {
    if green * kept / 1000 != plant.green_length * kept / 1000 - millimeters { continue }
    if plant.holes.any(hole => green < hole.height + 40) { return none }
    if plant.is_pinched and green / span != plant.green_length / span { return none }
    return green
  }

  none
}

test "any reed is trimmed as far as a plain search allows, and can still be saved" (luck: u8) {
  set_time_limit(120s)
  for (_, untrimmed) in thicket(luck).reeds() {
    var plant = untrimmed.after_nights(20)
    for (cut, millimeters) in [(Trim.coarse, 10), (:fine, 1)] {
      while model_trim(plant, millimeters) is some(green_length) {
        (before, outcome) = (copy plant, plant.outcome_of(cut))
        plant.trim(cut)
        expect plant == Reed { ..before, green_length } and outcome == :gives(plant.pitch())
      }

      stopped = copy plant
      plant.trim(cut)
      expect plant == stopped and plant.outcome_of(cut) is not :gives(_)
    }

    expect json.try_decode<Reed>(json.encode(plant)) == plant
  }
}
