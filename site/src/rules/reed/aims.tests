import json
import ../samples { flute }

// From 305 mm, nine sips make 346, 18 make 392, 23 make 422, 27 make 446 and 28 make 452.
fn aimed_flute(age: Age = 6) -> Reed {
  var plant = flute(305, age: age)
  plant.set_aim(422)
  plant
}

test "an aimed reed takes nine sips a night, then just those that it needs, and then none" {
  days = [0, 1, 2, 3, 4].map(nights => aimed_flute().after_nights(nights))
  expect days.map(day => day.length()) == [305, 346, 392, 422, 422]
  expect days.map(day => day.aim()?.days) == [3, 2, 1, 0, 0]
  expect days.map(day => day.is_ready()) == [false, false, false, true, true]
  expect days.all(day => day.is_growing() and day.aim()?.note == 407_363)
}

test "an aim empties the soil, and keeps it empty until it's dropped" {
  var plant = flute(305)
  plant.pour(24)
  plant.set_aim(422)
  plant.pour(4)
  expect plant.water == 0
  plant.drop_aim()
  expect plant == flute(305)
  plant.pour(4)
  plant.drop_aim()
  expect plant.water == 4
}

test "a length that's behind, between two sips or too far off can't be aimed at" {
  var plant = aimed_flute(age: 18)
  for length in [304, 421, 423, 452] { plant.set_aim(length) }
  expect plant == aimed_flute(age: 18)
  plant.set_aim(446)
  expect plant.aimed_length == 446 and not aimed_flute(age: 19).is_aimed()
}

test "a pinch ends an aim, even early, and no other can be set" {
  var plant = aimed_flute().after_nights(1)
  plant.pinch()
  plant.set_aim(346)
  expect not plant.is_aimed() and plant.after_nights(5).length() == 346
}

test "an aim ends when its reed stops there by itself, whether by age or at its full length" {
  var tall = flute(1300)
  tall.set_aim(max_length)
  (grown, full) = (aimed_flute(age: 18).after_nights(3), tall.after_nights(1))
  expect tall.is_aimed() and (grown.length(), full.length()) == (422, 1400)
  expect [grown, full].all(
    plant => not (plant.is_aimed() or plant.is_growing() or plant.is_pinched)
  )
}

test "a saved reed keeps its aim, which has to be in its reach" {
  saved = json.encode(aimed_flute())
  expect json.try_decode<Reed>(saved) == aimed_flute()
  for length in ["300", "423"] {
    expect json.try_decode<Reed>(saved.replace("422", length)) is none
  }
}
