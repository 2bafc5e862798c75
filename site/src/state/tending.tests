import test_tabs { BrowserTab, css, open_blank_tab, open_tab }
import ../helpers { open_garden, pair, panel, saved_garden }
import ../rules/bed { plot_count }
import ../rules/names
import ../rules/samples { earlier_save, full_bed }
import ../rules/tuning

with test_tabs

fn choose_reed(tab: BrowserTab, place: Place) { tab.click("{bed.label(place)}: {names.of(place)}") }

test "in every plot, each control makes its own change to the saved garden, and no other" {
  set_time_limit(120s)
  place = each(0..plot_count)
  var expected = full_bed()
  tab = open_garden(expected)
  choose_reed(tab, place)

  tab.click("Cup")
  expected.pour(place, 4)
  expect saved_garden(tab) == expected

  [offer, ..] = tuning.offers(expected.reed_at(place) else never, :octave, tuning.fork) else never
  tab.click(css(".offers button:first-child"))
  expected.set_aim(place, offer.length)
  expect saved_garden(tab) == expected and expected.reed_at(place)?.aim() == offer

  tab.click("Drop the aim")
  expected.drop_aim(place)
  expect saved_garden(tab) == expected

  tab.click("Wax over hole 2")
  expected.set_wax(place, 1, true)
  expect saved_garden(tab) == expected

  tab.click("Pinch the tip")
  expected.pinch(place)
  expect saved_garden(tab) == expected and expected.reed_at(place)?.is_pinched == true

  tab.click("Breed")
  tab.click("By itself")
  expect saved_garden(tab)?.plots == expected.plots
  expect saved_garden(tab)?.tin.get(2)?.origin == :crossed(place, place)
  for step in ["Throw away seed 3", "Throw it away"] { tab.click(step) }
  expect saved_garden(tab) == expected

  for step in ["Cut it down", "Cancel", "A bare bed", "Cancel"] { tab.click(step) }
  expect saved_garden(tab) == expected

  for step in ["Cut it down", "Clear the plot"] { tab.click(step) }
  expected.clear(place)
  expect saved_garden(tab) == expected

  tab.click("Sow seed 2, From a friend's garden")
  expected.sow_saved(place, Seed { wall: Wild.shiver.wall, origin: :gift })
  expect saved_garden(tab) == expected

  for step in ["Dig it up", "Clear the plot", "Sow Owl pipe"] { tab.click(step) }
  expected.clear(place)
  expected.sow_wild(place, :hollow)
  expect saved_garden(tab) == expected
}

test "two tabs tend the same garden" {
  (first, second) = (open_garden(), open_tab("/"))
  for tab in [first, second, first] { tab.click("Next day") }
  expect [first, second].all(tab => tab.texts(css("#date")) == ["Week 1, day 4"])
}

test "a pinch made in one tab outlasts what another goes on to do" {
  (first, second) = (open_garden(full_bed()), open_tab("/"))
  second.click("Let days drift")
  second.click("Soak")
  first.click("Pinch the tip")
  second.click("Next week")
  plant = saved_garden(first)?.reed_at(16) else panic("the reed is gone")
  expect plant.is_pinched and plant.green_length == 660 and plant.age >= 21
}

test "a garden that an earlier version saved carries on, until the gardener starts over" {
  tab = open_blank_tab()
  tab.store(:local, "garden", earlier_save())
  tab.visit("/")
  expect tab.texts(css("#date, aside h2, #note")) == ["Week 2, day 3", "Teal", "F4 −31¢"]
  expect tab.is_checked("Wax over hole 1") and not tab.is_visible("Pinch the tip")

  tab.click("Next day")
  tab.reload()
  expect tab.is_visible("Week 2, day 4") and tab.is_visible("Row 1, plot 1: Alder")
  expect saved_garden(tab)?.tin.map(seed => seed.origin) == [:crossed(3, 3)]

  for step in ["A bare bed", "Start over"] { tab.click(step) }
  tab.reload()
  expect tab.count(css(".stalk")) == 0 and tab.stored(:local, "garden") == earlier_save()
}

test "a reed that was growing before there were aims has none, and keeps its water" {
  tab = open_garden()
  growing = earlier_save().replace(`"water":0,"is_pinched":true`, `"water":5,"is_pinched":false`)
  tab.store(:unsent, "garden", growing)
  tab.reload()
  expect tab.texts(css("aside h2, #aim, #soil")) == ["Teal", "Water in the soil: 5 sips"]
  tab.click("Next day")
  expect panel(tab).stem == "53.1 cm, 3 joints"
}

test "when storage is full, the gardener is told, and can go on" {
  tab = open_garden(pair())
  tab.set_storage_full(true)
  tab.click("Pinch the tip")
  tab.click("Next day")
  expect tab.screen().contains("Your changes couldn't be saved")
  expect tab.is_visible("Week 1, day 2") and not tab.is_visible("Pinch the tip")
}
