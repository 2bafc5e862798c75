import test_tabs { BrowserTab, css, open_blank_tab, wait }
import ../helpers { open_garden, pair }
import ../rules/garden { Garden }
import ../rules/reed
import ../rules/samples
import ../rules/starter

with test_tabs

// Where a stem's path ends, measured from its foot, with up as negative.
fn tip_of(tab: BrowserTab, place: Place) -> layout.Point {
  path = tab.attribute(css("#reed-{place} .stem"), "d") else panic("the stem has no path")
  numbers = path.words().list().filter_map(word => word.to_float())
  layout.Point { x: numbers[numbers.size - 2], y: numbers[numbers.size - 1] }
}

test "a dry stem is drawn at its shrunken height" {
  tab = open_garden(pair(age: reed.dry_age))
  wait(5s)

  // They're 954 mm and 470 mm long.
  expect [15, 16].map(place => tip_of(tab, place).y) == [-219.4, -108.1]
}

test "reeds lean away from the wind, and a sheltered one leans less" {
  tab = open_garden(pair())
  wait(5s)
  (open, sheltered) = (tip_of(tab, 15), tip_of(tab, 16))
  expect open.x / -open.y > 0.06 and 0.0 < sheltered.x / -sheltered.y < 0.04
  tab.click("Wind from the east")
  wait(5s)
  expect [15, 16].all(place => tip_of(tab, place).x < -6.0)
}

test "with reduced motion, the stems stand upright and nothing moves, but the chord goes on" {
  set_time_limit(120s)
  tab = open_blank_tab()
  tab.set_reduced_motion(true)
  tab.visit("/")
  tab.click("Gusts")
  wait(100ms)
  places = starter.garden().reeds().map(((place, _)) => place)
  tips = places.map(place => tip_of(tab, place))
  streaks = tab.attribute(css(".streaks"), "d")
  expect tips.size == 10 and tips.all(tip => tip.x == 0.0 and tip.y < 0.0) and streaks is not none

  wait(2s)
  expect places.map(place => tip_of(tab, place)) == tips
  expect tab.attribute(css(".streaks"), "d") == streaks and tab.count(css(".chord li")) == 8
}

test "a stem's light is at its tip, and a hole's is at the hole" {
  var plant = samples.flute(500)
  plant.bore_hole(200)
  tab = open_garden(Garden([(0, plant)]))
  wait(5s)
  expect tab.attribute(css(".song:not(.from-hole)"), "transform")?.ends_with(" -115.0)") == true
  expect tab.attribute(css(".song.from-hole"), "transform")?.ends_with(" -46.0)") == true
}

test "an aimed reed is marked, a ready one differently, and a pinched one no longer" {
  tab = open_garden()
  for (step, counts, words) in [
    ("Sip", [0, 0, 0], none),
    ("A4 −10¢ in 2 days", [1, 1, 0], some("Aimed")),
    ("Next week", [1, 1, 1], some("Ready to pinch")),
    ("Pinch the tip", [0, 0, 0], none),
  ] {
    tab.click(step)
    marks = [".aim-mark", "#mark-16 .aim-mark", "#mark-16 .aim-mark.ready"]
    expect marks.map(mark => tab.count(css(mark))) == counts
    expect tab.attribute(css("#plot-16"), "aria-description") == words
  }
}
