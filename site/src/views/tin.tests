import test_tabs { open_tab }
import ../helpers { open_garden, saved_garden }
import ../rules/garden { Garden }
import ../rules/starter
import ../rules/wall { Wild }

with test_tabs

test "a bred seed is thrown away only after a yes" {
  tab = open_garden()
  for step in ["Row 4, plot 3: Teal", "Breed", "By itself", "By itself"] { tab.click(step) }
  bred = saved_garden(tab)?.tin else []
  expect bred.size == 2 and bred[0] != bred[1]

  tab.click("Throw away seed 1")
  tab.press("escape")
  expect saved_garden(tab)?.tin == bred

  for step in ["Throw away seed 1", "Throw it away"] { tab.click(step) }
  expect saved_garden(tab)?.tin == [bred[1]] and tab.is_visible("Your seed tin: 1 of 12")
}

const gone = "That seed is no longer in the tin."

fn gifts(kinds: [Wild]) -> List<Seed> { kinds.map(kind => Seed { wall: kind.wall, origin: :gift }) }

fn with_gifts(kinds: [Wild]) -> Garden {
  var stocked = starter.garden()
  for kind in kinds { _ = stocked.accept_gift(kind.wall) }
  stocked
}

// The tin is shown under Breed, and for a bare plot.
const ways_to_the_tin: List<List<Text>> = [
  ["Row 4, plot 3: Teal", "Breed"],
  ["Row 1, plot 1: bare"],
]

test "wherever the tin is shown, the question names its seed, and a no changes nothing" {
  stocked = with_gifts([:flute, :horn])
  tab = open_garden(stocked)
  for step in ways_to_the_tin[each(0..2)] { tab.click(step) }
  tab.click("Throw away seed 2")
  expect tab.is_visible("Throw away this seed?")
  expect tab.is_visible("From a friend's garden. Bore 22, flare 80, ribs 20, wall 70.")
  if each(false, true) { tab.click("Cancel") } else { tab.press("escape") }
  expect saved_garden(tab) == stocked and not tab.is_visible("Throw away this seed?")
}

// Sowing can take away the row that was pressed, or the whole panel of the bare plot.
test "a yes takes just the seed that was asked about, whichever another tab has sown" {
  set_time_limit(120s)
  kinds = [Wild.flute, :hollow, :horn]
  (asked, sown) = (each(0..3), each(0..3))
  (first, second) = (open_garden(with_gifts(kinds)), open_tab("/"))
  for step in ways_to_the_tin[each(0..2)] { first.click(step) }
  first.click("Throw away seed {asked + 1}")
  second.click("Row 1, plot 1: bare")
  second.click("Sow seed {sown + 1}, From a friend's garden")
  first.click("Throw it away")
  left = kinds.filter(kind => kind != kinds[asked] and kind != kinds[sown])
  expect saved_garden(first)?.tin == gifts(left)
  expect first.is_visible(gone) == (asked == sown)
}

test "of two seeds that are just alike, the one that was pressed is thrown away" {
  tab = open_garden(with_gifts([:horn, :flute, :horn]))
  for step in ["Breed", "Throw away seed 3", "Throw it away"] { tab.click(step) }
  expect saved_garden(tab)?.tin == gifts([:horn, :flute])
}

test "a seed's twin further down the tin isn't thrown away in its place" {
  (first, second) = (open_garden(with_gifts([:horn, :flute, :horn])), open_tab("/"))
  for step in ["Breed", "Throw away seed 1", "Throw it away"] {
    for tab in [second, first] { tab.click(step) }
  }

  expect saved_garden(first)?.tin == gifts([:flute, :horn]) and first.is_visible(gone)
}
