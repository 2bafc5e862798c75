import test_tabs { role, wait }
import ../helpers { open_garden }

with test_tabs

test "the sound turns on and off, and stays on while the wind changes" {
  tab = open_garden()
  for _ in 0..2 {
    tab.click("Listen")
    tab.click("Wind from the east")
    wait(2s)
    expect tab.count(role(:alert)) == 0
    tab.click("Mute")
    wait(2s)
  }

  expect tab.is_visible("Listen")
}

// After each step, speaker.stet's tested claim compares what's sent to be played with the chord.
test "what's played follows the wind, a reed heard alone, its wax and the days" {
  tab = open_garden()
  tab.click("Row 4, plot 3: Teal")
  tab.click("Hear this reed alone")
  expect tab.is_visible("Mute")
  for step in [
    "Wax over hole 1",
    "Row 1, plot 1: bare",
    "Wind from the east",
    "Next week",
    "Gusts",
  ] {
    tab.click(step)
  }

  wait(1s)
  tab.press("l")
  expect tab.is_visible("Listen")
}
