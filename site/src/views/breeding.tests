import test_tabs { css, role, wait }
import ../helpers { open_garden, pair, panel }
import ../rules/wall { Wild }

with test_tabs

test "a wild seed sprouts overnight, with its kind's wall" {
  tab = open_garden(pair())
  tab.click("Row 1, plot 1: bare")
  tab.click("Sow Fen horn")
  expect tab.is_visible("Row 1, plot 1: sown") and tab.count(css(".stalk")) == 2
  tab.click("Next day")
  expect tab.is_visible("Curlew sprouted.")
  expect panel(tab).stem == "16.0 cm, 1 joint" and panel(tab).tone == "bright, brassy"
  tab.click("Breed")
  expect tab.texts(css(".gene")) == ["Bore 22", "Flare 80", "Ribs 20", "Wall 70"]
  expect tab.is_visible("It comes into seed in 14 days.")
}

test "a reed is offered only the neighbors that are in seed" {
  tab = open_garden()
  tab.click("Row 4, plot 3: Teal")
  tab.click("Breed")
  expect tab.texts(css(".partners button")) == ["With Wren", "By itself", "With Alder"]
}

test "a crossed seed goes from the tin to the ground, and takes after its parents" {
  tab = open_garden(pair(age: 14))
  tab.click("Breed")
  tab.click("With Bittern")
  tab.click("Row 1, plot 1: bare")
  tab.click("Sow seed 1, Heron × Bittern")
  tab.click("Next day")
  expect tab.texts(css("#origin")) == ["Grown from: Heron × Bittern"]
  genes = tab.texts(css(".gene .number")).filter_map(gene => gene.to_int())
  for index, parent in [75, 45, 15, 55] { expect (genes[index] - parent).abs() <= 8 }
  tab.click("Row 1, plot 2: bare")
  expect tab.count(css(".saved")) == 0
}

test "a reed's own seed is named for it, from the tin to the seedling" {
  tab = open_garden()
  for step in ["Row 4, plot 3: Teal", "Breed", "By itself", "Row 1, plot 1: bare"] {
    tab.click(step)
  }

  tab.click("Sow seed 1, Seed of Teal")
  expect tab.texts(css("aside h2, aside .hint, aside .seed b"))
    == ["Just sown", "Row 1, plot 1. It will sprout overnight.", "Seed of Teal"]

  tab.click("Dig it up")
  expect tab.is_visible("Dig up this seed?")
  for step in ["Cancel", "Next day"] { tab.click(step) }
  expect panel(tab).name == "Egret" and panel(tab).stage == "Growing, sprouted today"
  expect tab.texts(css("#origin")) == ["Grown from: Seed of Teal"]
}

test "a full tin takes no more until a seed is thrown away, and a double click throws just one" {
  tab = open_garden(pair(age: 14))
  tab.click("Breed")
  for _ in 0..12 { tab.click("By itself") }
  expect tab.is_disabled("By itself") and tab.is_visible("Your seed tin: 12 of 12")
  tab.double_click("Throw away seed 1")
  tab.double_click("Throw it away")
  expect tab.is_enabled("By itself") and tab.is_visible("Your seed tin: 11 of 12")
}

test "the keyboard can find out a saved seed's genes, without a bare plot to sow it in" {
  var garden = pair(age: 14)
  _ = garden.accept_gift(Wild.horn.wall)
  tab = open_garden(garden)
  tab.click("Breed")
  tab.focus("Throw away seed 1")
  tab.press("shift+tab")
  wait(1s)
  expect tab.texts(role(:tooltip)) == ["Bore 22, flare 80, ribs 20, wall 70"]
}
