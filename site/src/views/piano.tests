import test_tabs { css }
import ../helpers { open_garden, pair }
import ../rules/garden { Garden }
import ../rules/reed

with test_tabs

test "the chord is listed from low to high, and each pin stands between the keys" {
  tab = open_garden(pair())
  expect tab.texts(css(".chord li")) == ["F3 −31¢"]

  // 171.5 Hz is key 52.69, which is 8.19 semitones from the left edge.
  expect tab.attribute(css(".pin"), "transform") == "translate(98.3)"
  tab.click("Wind from the east")
  expect tab.texts(css(".chord li")) == ["F3 −31¢", "F4 −31¢"]
  expect tab.count(css(".pin")) == 2
}

test "the first garden's chord is in order of pitch, and not of place" {
  listed = open_garden().texts(css(".chord li")).map(note => note.cut(' ').0)
  expect listed == ["C♯3", "A♭3", "C♯4", "E♭4", "A♭4", "B♭4", "C♯5", "A♭5"]
}

test "silence is explained" {
  tab = open_garden()
  tab.type("Wind strength", "10")
  expect tab.is_visible("Silence. This wind is too light for any of the reeds.")
  expect open_garden(Garden([])).is_visible("There are no stems to sing yet.")
}

test "the piano is wide enough for the longest stem and the lowest hole" {
  expect notes.key_position(pipe.pitch_of(reed.max_length, 28)) > F64(lowest_key)
  expect notes.key_position(pipe.pitch_of(reed.lowest_hole * 94 / 100, 8)) < F64(highest_key)
}
