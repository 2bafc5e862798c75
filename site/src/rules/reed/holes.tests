import json
import ../samples { flute, shaped }

test "a hole's note rises as its stem dries" {
  var reed = shaped(1000, 0, 0)
  reed.bore_hole(528)
  expect reed.hole_pitch(0) == 322_368 and reed.after_nights(dry_age).hole_pitch(0) == 343_000
}

test "a hole keeps its note while the stem grows past it" {
  var reed = flute(987)
  reed.bore_hole(487)
  expect (reed.pitch(), reed.hole_pitch(0)) == (171_500, 343_000)
  expect reed.after_nights(5).hole_pitch(0) == 343_000
}

test "a beetle needs room on a living stem" {
  var reed = flute(600), dry = flute(600, age: dry_age)
  for height in [119, 561, 300, 339, 120, 560, 450] { reed.bore_hole(height) }
  dry.bore_hole(300)
  expect reed.holes.map(hole => hole.height) == [300, 120, 560]
  expect dry.holes.is_empty()
}

test "a saved reed can't have a hole above its tip" {
  var reed = flute(600)
  reed.bore_hole(300)
  saved = json.encode(reed)
  expect json.try_decode<Reed>(saved) == reed
  expect json.try_decode<Reed>(saved.replace("300", "700")) is none
}

test "a saved reed is read just when beetles could have made its holes, in any order" {
  heights = [each(200, 300), each(160, 161, 200, 239, 240), each(120, 199, 200, 261, 279, 280, 340)]
  var grown = flute(400)
  for height in heights { grown.bore_hole(height) }

  is_waxed = each(false, true)
  holes = heights.map(height => "\{\"height\":{height},\"is_waxed\":{is_waxed}}").join(",")
  saved = json.encode(flute(400, age: dry_age)).replace(`"holes":[]`, "\"holes\":[{holes}]")
  expect json.try_decode<Reed>(saved)?.holes.size == if grown.holes.size == 3 { 3 } else { none }
}
