import test_tabs { css, wait }
import ./helpers { open_garden, sung_notes }
import ./rules/garden { Garden }
import ./rules/samples

with test_tabs

test "a newcomer finds ten reeds, seven of them singing in the west wind" {
  tab = open_garden()
  expect tab.count(css(".stalk")) == 10
  expect sung_notes(tab) == ["C♯3", "B♭4", "A♭4", "C♯4", "A♭3", "C♯5", "E♭4", "A♭5"]
}

test "a reed is drawn with its joints, its holes and its pinch" {
  var plant = samples.flute(1000)
  plant.bore_hole(250)
  plant.pinch()
  tab = open_garden(Garden([(3, plant)]))
  wait(5s)
  expect tab.attribute(css("#reed-3 .joints"), "d")?.bytes.count(byte => byte == 'M') == 7
  expect tab.attribute(css("#reed-3 .hole"), "cy") == "-57.5"
  expect [".thread", ".shoot", ".plume"].map(part => tab.count(css(part))) == [1, 0, 0]
}

test "the arrow keys move between plots, and stop at the edge" {
  tab = open_garden()
  tab.click("Row 1, plot 4: bare")
  for key in ["right", "right", "down", "down"] { tab.press(key) }
  expect tab.is_focused("Row 3, plot 5: Heron")
  expect tab.texts(css(".mound[aria-pressed=true]")) == ["Heron"]
}

test "the page fits a phone, a tablet and a laptop" {
  tab = open_garden()
  tab.click("Soak")
  for width in [350, 390, 820, 1280] {
    tab.resize(width, 800)
    expect not tab.overflows_horizontally(css("html, .inspector, .console, .calendar"))
  }
}

test "no run of clicks, keys and reloads breaks the page" {
  set_time_limit(120s)
  open_garden().run_random_steps(60)
}

test "whatever has a tooltip can be reached with the Tab key" {
  tab = open_garden()
  for step in ["Row 4, plot 3: Teal", "Breed", "By itself", "Row 1, plot 1: bare", "Sow Fen horn"] {
    tab.click(step)
    expect tab.count(css("[data-tip]")) > 0
    expect tab.texts(css(`[data-tip]:not(button):not([tabindex="0"])`)).is_empty()
  }
}
