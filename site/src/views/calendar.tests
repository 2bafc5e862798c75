import random
import test_tabs { css, wait }
import ../helpers { open_garden, pair, panel, saved_garden }
import ../rules/garden { Garden }

with test_tabs

test "days pass only when they're asked to, and are kept over a reload" {
  tab = open_garden()
  wait(20s)
  expect tab.texts(css("#date")) == ["Week 1, day 1"]
  tab.click("Next day")
  tab.click("Next week")
  tab.reload()
  expect tab.texts(css("#date")) == ["Week 2, day 2"]
}

test "days drift by every three seconds, until they're stopped" {
  tab = open_garden()
  tab.click("Let days drift")
  wait(10s)
  tab.click("Let days drift")
  wait(10s)
  expect tab.texts(css("#date")) == ["Week 1, day 4"]
}

test "days wait while their tab is behind another, and none is made up" {
  tab = open_garden()
  tab.click("Let days drift")
  tab.hide()
  wait(30s)
  tab.show()
  expect tab.texts(css("#date")) == ["Week 1, day 1"] and tab.is_checked("Let days drift")
  wait(2s)
  expect tab.texts(css("#date")) == ["Week 1, day 1"]
  wait(2s)
  expect tab.texts(css("#date")) == ["Week 1, day 2"]
}

// Opening the page is the slow part, so each tab goes through a long run of changes.
test "a day drifts by for each three unbroken seconds in sight, and at no other time" {
  set_time_limit(120s)
  tab = open_garden(Garden([]))
  var rng = random.new(each(0..4)), days = 0, seconds_drifted = 0
  for _ in 0..40 {
    (is_hidden, is_on) = (rng.chance(0.4), rng.chance(0.8))
    if tab.is_checked("Let days drift") != is_on {
      tab.show()
      tab.click("Let days drift")
    }

    if is_hidden { tab.hide() } else { tab.show() }
    is_resting = is_hidden or not is_on
    if is_resting { seconds_drifted = 0 }
    for _ in 0..rng.between(0, 7) {
      wait(1s)
      if not is_resting { seconds_drifted += 1 }
      if seconds_drifted == 3 { (days, seconds_drifted) = (days + 1, 0) }
      expect saved_garden(tab)?.day == days
    }

    expect tab.is_checked("Let days drift") == is_on
  }
}

test "a forgotten tab leaves alone the garden that's tended in front of it" {
  forgotten = open_garden()
  forgotten.click("Let days drift")
  forgotten.hide()
  front = open_garden()
  for step in ["Next day", "Pinch the tip"] { front.click(step) }
  wait(30s)
  if each(false, true) { front.reload() }
  expect front.texts(css("#date, aside h2")) == ["Week 1, day 2", "Sorrel"]
  expect panel(front).stem == "30.9 cm, 2 joints"
  expect front.is_visible("It was pinched at 2 joints, and will never have more.")
}

test "the chord sinks as its reeds grow, and rises as they dry" {
  growing = open_garden(pair())
  growing.click("Next week")

  // Seven sips of dew take 987 mm to 1096, which sounds 154.6 Hz.
  expect growing.texts(css(".chord li"))[0] == "E♭3 −10¢"

  drying = open_garden(pair(age: 35))
  drying.click("Next week")

  // A flute's wall shrinks by 3.3%, to 954 mm, which sounds 177.4 Hz.
  expect drying.texts(css(".chord li"))[0] == "F3 +27¢"
  expect drying.has_text(css(".news"), "Bittern and Heron dried out.")
}
