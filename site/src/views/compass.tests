import test_tabs { becomes_true, css, wait }
import ../helpers { open_garden, pair, sung_notes }

with test_tabs

test "the short reed sings only when the wind doesn't come past the tall one" {
  tab = open_garden(pair())
  expect sung_notes(tab) == ["F3"]
  tab.click("Wind from the east")
  expect sung_notes(tab) == ["F3", "F4"]
  expect tab.texts(css(".compass [aria-pressed=true], .windward")) == ["E", "E"]
}

test "each reed joins in as the wind passes its threshold" {
  tab = open_garden(pair())
  tab.click("Wind from the north")
  var counts = List<Int>()
  for speed in [0, 34, 35, 42, 43] {
    tab.type("Wind strength", "{speed}")
    counts.push(sung_notes(tab).size)
  }

  expect counts == [0, 0, 1, 1, 2]
  expect tab.texts(css("#strength")) == ["4.3 m/s"]
}

test "gusts wake a reed that the steady wind doesn't, and a lull quiets it" {
  tab = open_garden(pair())
  tab.type("Wind strength", "40")
  wait(10s)
  expect sung_notes(tab).is_empty()
  tab.click("Gusts")
  expect becomes_true(10s, () => sung_notes(tab) == ["F3"])
  expect becomes_true(10s, () => sung_notes(tab).is_empty())
}

test "a wandering wind moves on every six seconds, counted from the last choice" {
  tab = open_garden()
  tab.click("Let it wander")
  wait(13s)
  expect tab.texts(css(".compass [aria-pressed=true]")) == ["N"]
  tab.click("Wind from the south")
  wait(5500ms)
  expect tab.texts(css(".compass [aria-pressed=true]")) == ["S"]
  tab.click("Let it wander")
  wait(10s)
  expect tab.texts(css(".compass [aria-pressed=true]")) == ["S"]
}
