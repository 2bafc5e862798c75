import test_tabs { css, open_tab, wait }
import ../helpers { open_garden, pair, sung_notes }

with test_tabs

test "cutting down a tall reed lets the wind reach the one that it sheltered" {
  tab = open_garden(pair())
  tab.click("Row 4, plot 1: Bittern")
  tab.click("Cut it down")
  expect tab.is_visible("Cut down Bittern?")
  tab.press("escape")
  expect sung_notes(tab) == ["F3"]
  tab.click("Cut it down")
  tab.click("Clear the plot")
  expect sung_notes(tab) == ["F4"] and tab.is_visible("Bare soil")
}

test "a seed that sprouts while its question is open isn't dug up" {
  tab = open_garden(pair())
  tab.click("Row 1, plot 1: bare")
  tab.click("Sow Owl pipe")
  tab.click("Let days drift")
  tab.click("Dig it up")
  wait(4s)
  tab.click("Clear the plot")
  expect tab.is_visible("Row 1, plot 1: Curlew")
  expect tab.is_visible("That plot has changed, so it was left alone.")
}

test "a reed that another tab has planted isn't cut in place of the old one" {
  (first, second) = (open_garden(pair()), open_tab("/"))
  first.click("Cut it down")
  for step in ["Cut it down", "Clear the plot", "Sow Owl pipe", "Next day"] { second.click(step) }
  first.click("Clear the plot")
  expect first.is_visible("Row 4, plot 2: Curlew")
}

test "a seed that another tab has sown isn't dug up in place of the old one" {
  (first, second) = (open_garden(pair()), open_tab("/"))
  for step in ["Row 1, plot 1: bare", "Sow Owl pipe", "Dig it up"] { first.click(step) }
  for step in ["Row 1, plot 1: sown", "Dig it up", "Clear the plot", "Sow Fen horn"] {
    second.click(step)
  }

  first.click("Clear the plot")
  expect first.is_visible("Row 1, plot 1: sown")
  expect first.is_visible("That plot has changed, so it was left alone.")
}

test "a reed of a new garden isn't cut for having the old one's number" {
  (first, second) = (open_garden(pair()), open_tab("/"))
  for step in ["Row 4, plot 1: Bittern", "Cut it down"] { first.click(step) }
  for step in ["A bare bed", "Start over", "Row 4, plot 1: bare", "Sow Owl pipe", "Next day"] {
    second.click(step)
  }

  first.click("Clear the plot")
  expect first.is_visible("Row 4, plot 1: Bittern")
}

test "a reed that grows while its question is open is still cut" {
  tab = open_garden(pair())
  for step in ["Let days drift", "Cut it down"] { tab.click(step) }
  wait(4s)
  tab.click("Clear the plot")
  expect tab.is_visible("Row 4, plot 2: bare") and tab.is_visible("Week 1, day 2")
}

test "starting over asks first, and gives the bed that was chosen" {
  tab = open_garden(pair())
  tab.click("Next week")
  tab.click("A bare bed")
  tab.click("Cancel")
  expect tab.count(css(".stalk")) == 2
  tab.click("A bare bed")
  tab.click("Start over")
  expect tab.count(css(".stalk")) == 0 and tab.is_visible("Week 1, day 1")
  tab.click("The first garden")
  tab.click("Start over")
  expect tab.count(css(".stalk")) == 10
}
