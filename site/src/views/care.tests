import json
import random
import test_tabs { BrowserTab, css }
import ../helpers { open_garden, pair, panel, saved_garden, sung_notes }
import ../rules/garden { Garden }
import ../rules/samples
import ../rules/reed { Seed }
import ../rules/wall { Wild }

with test_tabs

test "water lengthens a reed to the note that was forecast" {
  tab = open_garden(pair())
  tab.click("Sip")
  tab.click("Cup")
  expect tab.texts(css("#soil")) == ["Water in the soil: 5 sips"]
    and tab.count(css(".drops .full")) == 5

  // With the dew that's six sips, which take 487 mm to 531. That's 315.3 Hz, and Bittern's dew
  // will have lowered it to 169.0 Hz.
  expect tab.texts(css(".forecast")) == ["Its note tomorrow: E♭4 +23¢ pure major seventh, 15:8"]
  tab.click("Next day")
  expect tab.texts(css("#note, #soil")) == ["E♭4 +23¢", "Water in the soil: 0 sips"]
}

test "a soak fills the soil, and is forecast to its last night" {
  tab = open_garden(pair())
  tab.click("Soak")
  expect ["Sip", "Cup", "Soak"].all(button => tab.is_disabled(button))
  expect tab.texts(css(".forecast span")) == ["Its note tomorrow:", "Its note in 3 days:"]
  forecast = tab.texts(css(".forecast b"))[1]
  for _ in 0..3 { tab.click("Next day") }
  expect tab.texts(css("#note")) == [forecast]
}

test "a pinched reed keeps its joints through a reload and the whole season" {
  tab = open_garden(pair())
  tab.click("Soak")
  expect tab.texts(css("#once-dry")) == ["Pinched today, it would dry to F4 +29¢."]
  tab.click("Pinch the tip")
  tab.reload()
  expect not tab.is_visible("Soak") and not tab.is_visible("Pinch the tip")
  expect tab.texts(css("#finished")) == ["It was pinched at 3 joints, and will never have more."]
  expect tab.texts(css(".forecast span, .forecast b")) == ["Dry in 42 days:", "F4 +29¢"]
  for _ in 0..4 { tab.click("Next week") }
  expect panel(tab).stem == "48.7 cm, 3 joints"
  for _ in 0..2 { tab.click("Next week") }
  expect panel(tab).stem == "47.0 cm, 3 joints"
  expect tab.texts(css("#note")) == ["F4 +29¢"]
}

test "wax silences a hole, and peels off again" {
  var plant = samples.flute(487)
  plant.bore_hole(237)
  tab = open_garden(Garden([(16, plant)]))
  expect tab.texts(css("aside .hole b")) == ["F5 −31¢"]
  expect tab.is_visible("An open hole sings when over 5.2 m/s reaches it.")
  expect sung_notes(tab) == ["F4", "F5"]
  tab.click("Wax over hole 1")
  expect sung_notes(tab) == ["F4"]
  tab.click("Wax over hole 1")
  expect sung_notes(tab) == ["F4", "F5"]
}

test "water isn't forecast past the reed's last night of growth" {
  tab = open_garden(pair(age: 19))
  tab.click("Soak")
  expect tab.texts(css(".forecast span")) == ["Its note tomorrow:", "Its note in 2 days:"]
}

test "a forecast's interval is over the reed that will be the deepest by then" {
  tab = open_garden(samples.flutes([(14, 700), (15, 690), (16, 450)]))
  for step in ["Row 4, plot 1: Heron", "Soak", "Row 4, plot 2: Curlew"] { tab.click(step) }

  // Overnight Heron grows to 788 mm, and passes Bittern at 710. Curlew's 457 sounds 364.9 Hz, and
  // Heron 214.1.
  expect tab.texts(css(".forecast small")) == ["39¢ above the major sixth"]
}

// A sown seed, and four short reeds whose notes are close enough to cross as they grow and dry.
fn close_race(luck: Int) -> Garden {
  var rng = random.new(luck), reeds = List<(bed.Place, Reed)>()
  for number, place in [16, 0, 1, 2] {
    seed = Seed.wild(Wild.all[rng.below(4)])
    var plant = Reed(number, seed, length: rng.between(160, 175), age: rng.below(24))
    if rng.chance(0.4) { plant.pinch() }
    plant.pour(rng.between(0, 24))
    reeds.push((place, plant))
  }

  var race = Garden(reeds)
  race.sow_wild(3, :flute)
  race
}

// The same race, with most of its growing reeds aimed a night or two ahead.
fn aimed_race(luck: Int) -> Garden {
  var race = close_race(luck), rng = random.new(luck)
  for (place, plant) in race.reeds() {
    in_reach = plant.aims_in_reach()
    if in_reach.is_empty() or rng.chance(0.2) { continue }
    race.set_aim(place, in_reach[rng.below(min(in_reach.size, 20))].length)
  }

  race
}

// Presses the day buttons until the garden has reached this day, and pinches each reed on time.
fn go_on_to(tab: BrowserTab, day: Int) {
  while (saved_garden(tab)?.day else never) < day {
    for line in tab.texts(css(".ready-reeds button")) {
      for step in [line, "Pinch the tip"] { tab.click(step) }
    }

    nights_left = day - (saved_garden(tab)?.day else never)
    tab.click(if nights_left >= 7 { "Next week" } else { "Next day" })
  }

  expect saved_garden(tab)?.day == day
}

// For each of Bittern's forecasts, this runs the race from its start to that day.
fn expect_forecasts_to_come_true(race: Garden) {
  tab = open_garden(race)
  forecasts = tab.texts(css(".forecast"))
  expect not forecasts.is_empty()
  for forecast in forecasts {
    (date, foretold) = forecast.cut_text(": ")
    tab.store(:unsent, "garden", json.encode(race))
    go_on_to(tab, date.words().list().filter_map(word => word.to_int()).first() else 1)
    tab.click("Row 4, plot 2: Bittern")
    shown = panel(tab)
    is_deepest = shown.harmony == "the deepest in the bed"
    expect foretold == if is_deepest { shown.note } else { "{shown.note} {shown.harmony}" }
  }
}

test "whatever a forecast says is what the panel says when that day comes" {
  set_time_limit(120s)
  expect_forecasts_to_come_true(close_race(each(0..12)))
}

test "forecasts come true among aimed reeds, if each is pinched on time" {
  set_time_limit(120s)
  race = aimed_race(each(0..8))
  expect race.reeds().any(((_, plant)) => plant.is_aimed())
  expect_forecasts_to_come_true(race)
}
