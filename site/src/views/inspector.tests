import test_tabs { becomes_true, css }
import ../helpers { open_garden, pair }

with test_tabs

test "the panel gives the selected reed's measurements" {
  tab = open_garden(pair(age: 3))
  expect tab.texts(css("aside h2, #stage, #note, #hertz"))
    == ["Heron", "Growing, 3 days old", "F4 −31¢", "343.0 Hz"]
  expect tab.texts(css("aside dt")) == ["Stem", "Tone", "Over Bittern"]
  expect tab.texts(css("aside dd")) == ["48.7 cm, 3 joints", "mellow", "pure octave"]
  tab.click("Row 4, plot 1: Bittern")
  expect tab.texts(css("aside dd")) == ["98.7 cm, 7 joints", "mellow", "the deepest in the bed"]
}

test "the panel says why a reed is silent" {
  tab = open_garden(pair())
  exposure = css(".exposure b, #exposure, #shelter")
  expect tab.texts(exposure)
    == ["Silent", "gets 1.3 m/s, needs over 3.4 m/s", "Bittern takes 75% of the west wind."]
  tab.click("Wind from the south")
  expect tab.texts(exposure)
    == ["Singing", "gets 5.5 m/s, needs over 3.4 m/s", "It stands open to the south."]
}

test "the gauge shows the wind that reaches a reed against its threshold, gusts and all" {
  tab = open_garden(pair())
  expect tab.attribute(css(".gauge .speed"), "style")?.contains("13%") == true
  expect tab.attribute(css(".gauge .threshold"), "style")?.contains("34%") == true
  tab.click("Wind from the south")
  tab.click("Gusts")
  expect becomes_true(5s, () => tab.has_text(css("#exposure"), "gets 6."))
}
