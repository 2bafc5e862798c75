import random
import test_tabs { BrowserTab, TabStorageArea, css, open_blank_tab, open_tab, wait }
import ../helpers { open_garden, panel, saved_garden }
import ../rules/bed { plot_count }
import ../rules/names
import ../rules/reed { Reed }
import ../rules/tuning

with test_tabs

// Every plot has a reed that's growing, in seed and twice holed, and the tin has two seeds.
fn full_bed() -> Garden {
  var reeds = List<(Place, Reed)>()
  for place in 0..plot_count {
    var plant = Reed(place, Seed.wild(Wild.all[place % 4]), length: 500 + 10 * place, age: 14)
    for height in [200, 300] { plant.bore_hole(height) }
    reeds.push((place, plant))
  }

  var full = Garden(reeds)
  for kind in [Wild.horn, :shiver] { _ = full.accept_gift(kind.wall) }
  full
}

fn choose_reed(tab: BrowserTab, place: Place) { tab.click("{bed.label(place)}: {names.of(place)}") }

test "in every plot, each control makes its own change to the saved garden, and no other" {
  set_time_limit(120s)
  place = each(0..plot_count)
  var expected = full_bed()
  tab = open_garden(expected)
  choose_reed(tab, place)

  tab.click("Cup")
  expected.pour(place, 4)
  expect saved_garden(tab) == expected

  [offer, ..] = tuning.offers(expected.reed_at(place) else never, :octave, tuning.fork) else never
  tab.click(css(".offers button:first-child"))
  expected.set_aim(place, offer.length)
  expect saved_garden(tab) == expected and expected.reed_at(place)?.aim() == offer

  tab.click("Drop the aim")
  expected.drop_aim(place)
  expect saved_garden(tab) == expected

  tab.click("Wax over hole 2")
  expected.set_wax(place, 1, true)
  expect saved_garden(tab) == expected

  tab.click("Pinch the tip")
  expected.pinch(place)
  expect saved_garden(tab) == expected and expected.reed_at(place)?.is_pinched == true

  tab.click("Breed")
  tab.click("By itself")
  expect saved_garden(tab)?.plots == expected.plots
  expect saved_garden(tab)?.tin.get(2)?.origin == :crossed(place, place)
  for step in ["Throw away seed 3", "Throw it away"] { tab.click(step) }
  expect saved_garden(tab) == expected

  for step in ["Cut it down", "Cancel", "A bare bed", "Cancel"] { tab.click(step) }
  expect saved_garden(tab) == expected

  for step in ["Cut it down", "Clear the plot"] { tab.click(step) }
  expected.clear(place)
  expect saved_garden(tab) == expected

  tab.click("Sow seed 2, From a friend's garden")
  expected.sow_saved(place, Seed { wall: Wild.shiver.wall, origin: :gift })
  expect saved_garden(tab) == expected

  for step in ["Dig it up", "Clear the plot", "Sow Owl pipe"] { tab.click(step) }
  expected.clear(place)
  expected.sow_wild(place, :hollow)
  expect saved_garden(tab) == expected
}

test "a pinch made in one tab outlasts what another goes on to do" {
  (first, second) = (open_garden(full_bed()), open_tab("/"))
  second.click("Let days drift")
  second.click("Soak")
  first.click("Pinch the tip")
  second.click("Next week")
  plant = saved_garden(first)?.reed_at(16) else panic("the reed is gone")
  expect plant.is_pinched and plant.green_length == 660 and plant.age >= 21
}

// As the page wrote it when it kept its garden in `:local`.
fn earlier_save() -> Text {
  sown =
    `{"sown":{"wall":{"bore":22,"flare":80,"ribs":20,"thickness":70},"origin":{"wild":"horn"}}}`
  flute = `{"wall":{"bore":75,"flare":45,"ribs":15,"thickness":55},"origin":{"wild":"flute"}}`
  teal = `{"standing":{"number":3,"seed":`
    + flute
    + `,"green_length":487,"age":14,"water":0,`
    + `"is_pinched":true,"holes":[{"height":237,"is_waxed":true}]}}`
  tin = `[{"wall":{"bore":78,"flare":45,"ribs":16,"thickness":53},"origin":{"crossed":[3,3]}}]`
  plots = "[{sown},{`"bare",`.repeat(15)}{teal}{`,"bare"`.repeat(3)}]"
  `{"plots":` + plots + `,"tin":` + tin + `,"day":9,"next_number":4}`
}

test "a garden that an earlier version saved carries on, until the gardener starts over" {
  tab = open_blank_tab()
  tab.store(:local, "garden", earlier_save())
  tab.visit("/")
  expect tab.texts(css("#date, aside h2, #note")) == ["Week 2, day 3", "Teal", "F4 −31¢"]
  expect tab.is_checked("Wax over hole 1") and not tab.is_visible("Pinch the tip")

  tab.click("Next day")
  tab.reload()
  expect tab.is_visible("Week 2, day 4") and tab.is_visible("Row 1, plot 1: Alder")
  expect saved_garden(tab)?.tin.map(seed => seed.origin) == [:crossed(3, 3)]

  for step in ["A bare bed", "Start over"] { tab.click(step) }
  tab.reload()
  expect tab.count(css(".stalk")) == 0 and tab.stored(:local, "garden") == earlier_save()
}

test "a reed that was growing before there were aims has none, and keeps its water" {
  tab = open_garden()
  growing = earlier_save().replace(`"water":0,"is_pinched":true`, `"water":5,"is_pinched":false`)
  tab.store(:unsent, "garden", growing)
  tab.reload()
  expect tab.texts(css("aside h2, #aim, #soil")) == ["Teal", "Water in the soil: 5 sips"]
  tab.click("Next day")
  expect panel(tab).stem == "53.1 cm, 3 joints"
}

test "a saved garden can't be read if a reed's holes are under 40 mm apart" {
  holes = each(
    `{"height":200},{"height":200},{"height":200}`,
    `{"height":200},{"height":300},{"height":239,"is_waxed":true}`,
  )
  crowded = earlier_save()
    .replace(`"green_length":487,"age":14`, `"green_length":400,"age":42`)
    .replace(`{"height":237,"is_waxed":true}`, holes)
  tab = open_garden()
  tab.store(each(TabStorageArea.unsent, :local), "garden", crowded)
  tab.reload()
  expect tab.texts(css(".alert"))
    == ["Your saved garden couldn't be read. Tending this one will replace it."]
  expect tab.count(css(".stalk")) == 10
}

test "an unreadable garden gives way only to a press under a warning, and its text is kept" {
  fragment = each("", "visit=damaged", "visit={postcard.write(full_bed())}")
  tab = open_garden(full_bed())
  if each(false, true) { tab.click("Let days drift") }
  tab.store(:unsent, "garden", "from a later version")
  tab.visit("/#{fragment}")
  wait(7s)
  expect tab.stored(:unsent, "garden") == "from a later version"
  expect tab.has_text(css("body"), "Your saved garden couldn't be read")

  tab.click(if tab.is_visible("Next day") { "Next day" } else { "Take a seed home" })
  expect saved_garden(tab) is not none
  expect tab.stored(:unsent, "garden.unread") == "from a later version"
}

// Opening the page is the slow part, so each tab goes through a long run of changes.
test "a day drifts by for each three unbroken seconds in sight, and at no other time" {
  set_time_limit(120s)
  tab = open_garden(Garden([]))
  var rng = random.new(each(0..4)), days = 0, seconds_drifted = 0
  for _ in 0..40 {
    (is_hidden, is_on) = (rng.chance(0.4), rng.chance(0.8))
    if tab.is_checked("Let days drift") != is_on {
      tab.show()
      tab.click("Let days drift")
    }

    if is_hidden { tab.hide() } else { tab.show() }
    is_resting = is_hidden or not is_on
    if is_resting { seconds_drifted = 0 }
    for _ in 0..rng.between(0, 7) {
      wait(1s)
      if not is_resting { seconds_drifted += 1 }
      if seconds_drifted == 3 { (days, seconds_drifted) = (days + 1, 0) }
      expect saved_garden(tab)?.day == days
    }

    expect tab.is_checked("Let days drift") == is_on
  }
}
