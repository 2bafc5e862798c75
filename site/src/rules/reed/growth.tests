import ../samples { flute }

test "the dew alone adds one sip's growth, and water adds more" {
  var reed = flute(640)
  expect reed.after_nights(1).length() == 650
  reed.pour(2)
  expect reed.after_nights(1).length() == 670
}

test "a soaked reed drinks for three nights" {
  var reed = flute(200)
  reed.pour(20)
  reed.pour(20)
  expect [0, 1, 2, 3].map(nights => reed.after_nights(nights).water) == [24, 16, 8, 0]
}

test "a reed that's soaked every day reaches its full length within its three weeks" {
  var reed = flute(sprout_length)
  for _ in 0..grown_age - 1 {
    reed.pour(max_water)
    reed.pass_night()
  }

  expect reed.length() == max_length and reed.joints() == 10
  expect reed.stage() == :resting and reed.water == 0
}

test "a pinch holds the joints of a reed that would have grown another" {
  var reed = flute(540)
  reed.pour(8)
  expect reed.joints() == 3 and reed.after_nights(1).joints() == 4
  reed.pinch()
  reed.pour(8)
  expect reed.water == 0
  expect reed.after_nights(1).pitch() == reed.pitch()
  expect reed.after_nights(100).joints() == 3
}
