import test_tabs { role, wait }
import ../helpers { open_garden }

with test_tabs

test "the sound turns on and off, and stays on while the wind changes" {
  tab = open_garden()
  for _ in 0..2 {
    tab.click("Listen")
    tab.click("Wind from the east")
    wait(2s)
    expect tab.count(role(:alert)) == 0
    tab.click("Mute")
    wait(2s)
  }

  expect tab.is_visible("Listen")
}
