import test_tabs { TabStorageArea, css, open_tab, wait }
import ../helpers { open_garden, pair, panel }

with test_tabs

test "days pass only when they're asked to, and are kept over a reload" {
  tab = open_garden()
  wait(20s)
  expect tab.texts(css("#date")) == ["Week 1, day 1"]
  tab.click("Next day")
  tab.click("Next week")
  tab.reload()
  expect tab.texts(css("#date")) == ["Week 2, day 2"]
}

test "days drift by every three seconds, until they're stopped" {
  tab = open_garden()
  tab.click("Let days drift")
  wait(10s)
  tab.click("Let days drift")
  wait(10s)
  expect tab.texts(css("#date")) == ["Week 1, day 4"]
}

test "days wait while their tab is behind another, and none is made up" {
  tab = open_garden()
  tab.click("Let days drift")
  tab.hide()
  wait(30s)
  tab.show()
  expect tab.texts(css("#date")) == ["Week 1, day 1"] and tab.is_checked("Let days drift")
  wait(2s)
  expect tab.texts(css("#date")) == ["Week 1, day 1"]
  wait(2s)
  expect tab.texts(css("#date")) == ["Week 1, day 2"]
}

test "a forgotten tab leaves alone the garden that's tended in front of it" {
  forgotten = open_garden()
  forgotten.click("Let days drift")
  forgotten.hide()
  front = open_garden()
  for step in ["Next day", "Pinch the tip"] { front.click(step) }
  wait(30s)
  if each(false, true) { front.reload() }
  expect front.texts(css("#date, aside h2")) == ["Week 1, day 2", "Sorrel"]
  expect panel(front).stem == "30.9 cm, 2 joints"
  expect front.is_visible("It was pinched at 2 joints, and will never have more.")
}

test "the chord sinks as its reeds grow, and rises as they dry" {
  growing = open_garden(pair())
  growing.click("Next week")

  // Seven sips of dew take 987 mm to 1096, which sounds 154.6 Hz.
  expect growing.texts(css(".chord li"))[0] == "E♭3 −10¢"

  drying = open_garden(pair(age: 35))
  drying.click("Next week")

  // A flute's wall shrinks by 3.3%, to 954 mm, which sounds 177.4 Hz.
  expect drying.texts(css(".chord li"))[0] == "F3 +27¢"
  expect drying.has_text(css(".news"), "Bittern and Heron dried out.")
}

test "two tabs tend the same garden" {
  (first, second) = (open_garden(), open_tab("/"))
  for tab in [first, second, first] { tab.click("Next day") }
  expect [first, second].all(tab => tab.texts(css("#date")) == ["Week 1, day 4"])
}

test "a saved garden that can't be read gives way to a new one" {
  tab = open_garden()
  tab.store(each(TabStorageArea.unsent, :local), "garden", `{"plots":[],"next_number":0}`)
  tab.reload()
  expect tab.count(css(".stalk")) == 10
  expect tab.texts(css(".alert"))
    == ["Your saved garden couldn't be read. Tending this one will replace it."]
  tab.click("Next day")
  expect tab.count(css(".alert")) == 0
}

test "when storage is full, the gardener is told, and can go on" {
  tab = open_garden(pair())
  tab.set_storage_full(true)
  tab.click("Pinch the tip")
  tab.click("Next day")
  expect tab.screen().contains("Your changes couldn't be saved")
  expect tab.is_visible("Week 1, day 2") and not tab.is_visible("Pinch the tip")
}
