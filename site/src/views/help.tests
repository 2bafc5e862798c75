import test_tabs { css, open_tab, role }
import ../helpers { open_garden, pair }
import ../rules/postcard

with test_tabs

test "a newcomer is led from listening to the wind to watering, and then left alone" {
  tab = open_garden()
  expect tab.has_text(css(".suggestion"), "Turn on the sound")
  tab.click("Listen")
  expect tab.has_text(css(".suggestion"), "Turn the wind")
  tab.click("Wind from the east")
  expect tab.has_text(css(".suggestion"), "Water a growing reed")
  tab.click("Next day")
  expect tab.count(css(".suggestion")) == 0
}

test "the guide opens and closes, and keys pressed in it leave the garden alone" {
  tab = open_garden()
  tab.click("How it works")
  expect tab.is_visible(role(:dialog, "How the garden works"))
  tab.press("n")
  tab.click("Back to the reeds")
  expect tab.count(role(:dialog)) == 0 and tab.is_visible("Week 1, day 1")
}

test "the guide says when days drift" {
  tab = open_garden()
  tab.click("How it works")
  expect tab.has_text(role(:dialog), "only while its tab can be seen")
}

test "the guide explains aims, and why an aimed reed is flat" {
  tab = open_garden()
  tab.click("How it works")
  expect tab.has_text(role(:dialog), "an aimed reed sounds flat until it dries")
  expect tab.has_text(role(:dialog), "No day passes until you pinch it")
}

test "the guide explains trimming, and that it only raises a note" {
  tab = open_garden()
  tab.click("How it works")
  expect tab.has_text(role(:dialog), "a dry reed can be trimmed by 1 mm or 1 cm")
  expect tab.has_text(role(:dialog), "A trim only raises a note")
}

test "the keys turn the wind, water and pass a day, once each however long they're held" {
  tab = open_garden(pair())
  for key in ["e", "e", "q", "w", "w"] { tab.press(key) }
  expect tab.texts(css(".compass [aria-pressed=true], #soil"))
    == ["NW", "Water in the soil: 2 sips"]
  tab.key_down("n")
  tab.key_repeat("n")
  tab.key_up("n")
  expect tab.is_visible("Week 1, day 2")
}

test "a visitor's keys don't tend their own garden unseen" {
  tab = open_tab("/#visit={postcard.write(pair())}")
  for key in ["w", "n"] { tab.press(key) }
  tab.click("Go to your own")
  expect tab.texts(css("#date, #soil")) == ["Week 1, day 1", "Water in the soil: 0 sips"]
}
