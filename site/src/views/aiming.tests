import test_tabs { BrowserTab, css }
import ../helpers { aim_sorrel, date_and_lines, offers_for, open_garden, panel, saved_garden }
import ../rules/bed
import ../rules/garden { Garden }
import ../rules/samples
import ../rules/starter

with test_tabs

fn roots(tab: BrowserTab) -> List<Text> { tab.texts(css(".choices label:first-child option")) }

test "each octave in reach is offered, highest first, and one that's due today is ready at once" {
  tab = open_garden()
  expect offers_for(tab, "Bittern", "fifth") == ["A♭4 −33¢ in 3 days", "A♭3 −46¢ in 8 days"]
  expect offers_for(tab, "The tuning fork", "octave") == ["A4 −10¢ in 2 days", "A3 +8¢ in 8 days"]
  expect offers_for(tab, "Curlew", "octave")
    == ["C♯5 +13¢ today", "C♯4 +8¢ in 6 days", "C♯3 +13¢ in 11 days"]
  expect tab.count(css(".choices label:last-child option")) == 11

  tab.click("C♯5 +13¢ today")
  expect tab.texts(css("#aim, #days-left")) == ["Aimed at C♯5 +13¢", "0 days left. Pinch it now."]
  expect panel(tab).stem == "30.5 cm, 2 joints"
}

test "an aim empties the soil, and takes over the watering until it's dropped" {
  tab = open_garden()
  tab.click("Soak")
  aim_sorrel(tab)
  tab.press("w")
  expect tab.texts(css("#aim, #days-left, #soil"))
    == ["Aimed at A♭4 −33¢", "3 days left. It's watered for you.", "Water in the soil: 0 sips"]
  expect ["Sip", "Cup", "Soak"].all(button => tab.is_disabled(button))
  expect tab.texts(css(".forecast span, .forecast b"))
    == ["Its note tomorrow:", "B♭4 +42¢", "Its note in 3 days:", "G4 +10¢"]

  tab.click("Drop the aim")
  expect saved_garden(tab) == starter.garden() and tab.count(css("#aim")) == 0
  tab.click("Sip")
  expect tab.texts(css("#soil")) == ["Water in the soil: 1 sip"]
}

test "an offer replaces the earlier aim, which is kept over a reload and counts down" {
  tab = open_garden()
  aim_sorrel(tab)
  tab.click("A♭3 −46¢ in 8 days")
  expect tab.texts(css(".offers [aria-pressed=true]")) == ["A♭3 −46¢ in 8 days"]
  tab.click("Next week")
  tab.reload()
  expect tab.texts(css("#aim, #days-left"))
    == ["Aimed at A♭3 −46¢", "1 day left. It's watered for you."]
}

test "a reed that stops growing by itself at its aim holds up no day" {
  tab = open_garden()
  for _ in 0..2 { tab.click("Next week") }
  expect panel(tab).stage == "Growing, 20 days old" and panel(tab).stem == "37.1 cm, 2 joints"
  expect offers_for(tab, "Bittern", "octave").is_empty()
  expect tab.is_visible("No such note is in its reach.")
  expect offers_for(tab, "Bittern", "fifth") == ["A♭4 −33¢ in 1 day"]
  expect not tab.is_visible("No such note is in its reach.")

  for step in ["A♭4 −33¢ in 1 day", "Next week"] { tab.click(step) }
  expect tab.texts(css("#date, #aim, #finished"))
    == ["Week 4, day 1", "It finished growing at 3 joints, and will never have more."]
  expect panel(tab).stem == "42.2 cm, 3 joints"
}

test "the root stays chosen for the next reed, and the fork stands in where it can't be had" {
  var garden = samples.flutes([(15, 305), (16, 305), (17, 305)])
  garden.set_aim(15, 422)
  tab = open_garden(garden)
  expect roots(tab) == ["The tuning fork", "Bittern"]
  over_bittern = offers_for(tab, "Bittern", "octave")
  expect over_bittern[0] == "A♭4 −33¢ in 3 days"

  tab.click("Row 4, plot 1: Bittern")
  expect roots(tab) == ["The tuning fork"]
    and tab.texts(css(".offers button"))[0] == "A4 −10¢ in 2 days"
  tab.click("Row 4, plot 3: Curlew")
  expect tab.value("Tune it to") == "0" and tab.texts(css(".offers button")) == over_bittern

  for step in ["Row 4, plot 1: Bittern", "Drop the aim", "Row 4, plot 3: Curlew"] {
    tab.click(step)
  }

  expect tab.value("Tune it to") == ""
    and tab.texts(css(".offers button"))[0] == "A4 −10¢ in 2 days"
}

test "typing a reed's name in the list isn't taken for a shortcut" {
  tab = open_garden()
  for key in ["w", "n"] { tab.press_in("Tune it to", key) }
  expect tab.texts(css("#date, #soil")) == ["Week 1, day 1", "Water in the soil: 0 sips"]
}

// This is README.md's example.
test "Sorrel is grown to a pure major third over Bittern" {
  tab = open_garden()
  expect offers_for(tab, "Bittern", "major third") == ["E4 +31¢ in 5 days", "E3 +50¢ in 10 days"]
  for step in ["E4 +31¢ in 5 days", "Next week"] { tab.click(step) }
  expect date_and_lines(tab) == ["Week 1, day 6", "Sorrel is ready to pinch."]

  for step in ["Sorrel is ready to pinch.", "Pinch the tip"] { tab.click(step) }
  for _ in 0..5 { tab.click("Next week") }
  sorrel = panel(tab)
  expect sorrel.name == "Sorrel" and sorrel.stage == "Dry, and will stand until it's cut"
  expect sorrel.stem == "49.8 cm, 3 joints" and sorrel.note == "E4 +31¢"
  expect tab.is_visible("Over Bittern") and sorrel.harmony == "pure major third, 5:4"
}

test "a week stops for a ready reed, which dries to its aim once it's pinched" {
  tab = open_garden()
  tab.click("Soak")
  aim_sorrel(tab)
  tab.press("w")
  tab.click("Next week")
  expect date_and_lines(tab) == ["Week 1, day 4", "Sorrel is ready to pinch."]
  expect tab.texts(css("#note, .forecast b")) == ["G4 +10¢", "G4 +10¢"]
    and panel(tab).stem == "42.2 cm, 3 joints"

  tab.click("Pinch the tip")
  for _ in 0..5 { tab.click("Next week") }
  expect tab.texts(css("#stage, #note")) == ["Dry, and will stand until it's cut", "A♭4 −33¢"]
  dry = panel(tab)
  expect (dry.stem, dry.tone, dry.harmony) == ("40.8 cm, 3 joints", "mellow", "pure fifth, 3:2")
}

test "an aim outlasts the reed that it was tuned to, and ends with an early pinch or a cut" {
  tab = open_garden()
  aim_sorrel(tab)
  tab.click("Next day")
  expect panel(tab).stem == "34.6 cm, 2 joints"
  match each("cut Bittern", "pinch Sorrel", "cut Sorrel") {
    "cut Bittern" => {
      for step in ["Row 1, plot 3: Bittern", "Cut it down", "Clear the plot", "Next week"] {
        tab.click(step)
      }

      expect date_and_lines(tab) == ["Week 1, day 4", "Sorrel is ready to pinch."]
      tab.click("Sorrel is ready to pinch.")
      expect tab.texts(css("aside h2, #aim")) == ["Sorrel", "Aimed at A♭4 −33¢"]
        and panel(tab).stem == "42.2 cm, 3 joints"
    }
    "pinch Sorrel" => {
      for step in ["Pinch the tip", "Next week"] { tab.click(step) }
      expect date_and_lines(tab) == ["Week 2, day 2"]
        and saved_garden(tab)?.reed_at(16)?.is_aimed() == false
    }
    else => {
      for step in ["Cut it down", "Clear the plot", "Next week"] { tab.click(step) }
      expect date_and_lines(tab) == ["Week 2, day 2"]
    }
  }
}

test "a chord of four is grown on purpose" {
  set_time_limit(120s)
  tab = open_garden(Garden([]))
  plots = ["Bittern", "Heron", "Curlew", "Teal"]
  for place, kind in ["Fen horn", "Marsh flute", "Owl pipe", "Shiverstem"] {
    for step in ["{bed.label(place)}: bare", "Sow {kind}"] { tab.click(step) }
  }

  tab.click("Next day")
  for place, name in plots {
    tab.click("{bed.label(place)}: {name}")
    expect roots(tab) == ["The tuning fork"]
  }

  for place, (root, interval, offer) in [
    ("The tuning fork", "octave", "A3 +1¢ in 13 days"),
    ("Bittern", "major third", "C♯4 −20¢ in 12 days"),
    ("Bittern", "fifth", "E4 +4¢ in 10 days"),
    ("Bittern", "harmonic seventh", "G4 −37¢ in 9 days"),
  ] {
    tab.click("{bed.label(place)}: {plots[place]}")
    _ = offers_for(tab, root, interval)
    tab.click(offer)
  }

  tab.click("Next week")
  expect date_and_lines(tab) == ["Week 2, day 2"]
  for (date, name, length) in [
    ("Week 2, day 4", "Teal", "46.0 cm"),
    ("Week 2, day 5", "Curlew", "53.2 cm"),
    ("Week 2, day 7", "Heron", "63.4 cm"),
    ("Week 3, day 1", "Bittern", "79.2 cm"),
  ] {
    tab.click("Next week")
    expect date_and_lines(tab) == [Text(date), "{name} is ready to pinch."]
    for step in ["{name} is ready to pinch.", "Pinch the tip"] { tab.click(step) }
    expect panel(tab).stem.starts_with(length)
  }

  for _ in 0..5 { tab.click("Next week") }
  for place, (note, harmony) in [
    ("A3 +1¢", "the deepest in the bed"),
    ("C♯4 −20¢", "pure major third, 5:4"),
    ("E4 +4¢", "pure fifth, 3:2"),
    ("G4 −37¢", "pure harmonic seventh, 7:4"),
  ] {
    tab.click("{bed.label(place)}: {plots[place]}")
    shown = panel(tab)
    expect shown.stage.starts_with("Dry,") and shown.note == note and shown.harmony == harmony
  }
}
