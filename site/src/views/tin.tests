import test_tabs
import ../helpers { open_garden, saved_garden }

with test_tabs

test "a bred seed is thrown away only after a yes" {
  tab = open_garden()
  for step in ["Row 4, plot 3: Teal", "Breed", "By itself", "By itself"] { tab.click(step) }
  bred = saved_garden(tab)?.tin else []
  expect bred.size == 2 and bred[0] != bred[1]

  tab.click("Throw away seed 1")
  tab.press("escape")
  expect saved_garden(tab)?.tin == bred

  for step in ["Throw away seed 1", "Throw it away"] { tab.click(step) }
  expect saved_garden(tab)?.tin == [bred[1]] and tab.is_visible("Your seed tin: 1 of 12")
}
