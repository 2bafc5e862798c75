import test_tabs { BrowserTab, TabStorageArea, css, open_tab, wait }
import ../helpers { aim_sorrel, offers_for, open_garden, pair, panel, saved_garden }
import ../rules/bed
import ../rules/garden { Garden }
import ../rules/samples

with test_tabs

test "days pass only when they're asked to, and are kept over a reload" {
  tab = open_garden()
  wait(20s)
  expect tab.texts(css("#date")) == ["Week 1, day 1"]
  tab.click("Next day")
  tab.click("Next week")
  tab.reload()
  expect tab.texts(css("#date")) == ["Week 2, day 2"]
}

test "days drift by every three seconds, until they're stopped" {
  tab = open_garden()
  tab.click("Let days drift")
  wait(10s)
  tab.click("Let days drift")
  wait(10s)
  expect tab.texts(css("#date")) == ["Week 1, day 4"]
}

test "days wait while their tab is behind another, and none is made up" {
  tab = open_garden()
  tab.click("Let days drift")
  tab.hide()
  wait(30s)
  tab.show()
  expect tab.texts(css("#date")) == ["Week 1, day 1"] and tab.is_checked("Let days drift")
  wait(2s)
  expect tab.texts(css("#date")) == ["Week 1, day 1"]
  wait(2s)
  expect tab.texts(css("#date")) == ["Week 1, day 2"]
}

test "a forgotten tab leaves alone the garden that's tended in front of it" {
  forgotten = open_garden()
  forgotten.click("Let days drift")
  forgotten.hide()
  front = open_garden()
  for step in ["Next day", "Pinch the tip"] { front.click(step) }
  wait(30s)
  if each(false, true) { front.reload() }
  expect front.texts(css("#date, aside h2")) == ["Week 1, day 2", "Sorrel"]
  expect panel(front).stem == "30.9 cm, 2 joints"
  expect front.is_visible("It was pinched at 2 joints, and will never have more.")
}

test "the chord sinks as its reeds grow, and rises as they dry" {
  growing = open_garden(pair())
  growing.click("Next week")

  // Seven sips of dew take 987 mm to 1096, which sounds 154.6 Hz.
  expect growing.texts(css(".chord li"))[0] == "E♭3 −10¢"

  drying = open_garden(pair(age: 35))
  drying.click("Next week")

  // A flute's wall shrinks by 3.3%, to 954 mm, which sounds 177.4 Hz.
  expect drying.texts(css(".chord li"))[0] == "F3 +27¢"
  expect drying.has_text(css(".news"), "Bittern and Heron dried out.")
}

test "two tabs tend the same garden" {
  (first, second) = (open_garden(), open_tab("/"))
  for tab in [first, second, first] { tab.click("Next day") }
  expect [first, second].all(tab => tab.texts(css("#date")) == ["Week 1, day 4"])
}

test "a saved garden that can't be read gives way to a new one" {
  tab = open_garden()
  tab.store(each(TabStorageArea.unsent, :local), "garden", `{"plots":[],"next_number":0}`)
  tab.reload()
  expect tab.count(css(".stalk")) == 10
  expect tab.texts(css(".alert"))
    == ["Your saved garden couldn't be read. Tending this one will replace it."]
  tab.click("Next day")
  expect tab.count(css(".alert")) == 0
}

test "when storage is full, the gardener is told, and can go on" {
  tab = open_garden(pair())
  tab.set_storage_full(true)
  tab.click("Pinch the tip")
  tab.click("Next day")
  expect tab.screen().contains("Your changes couldn't be saved")
  expect tab.is_visible("Week 1, day 2") and not tab.is_visible("Pinch the tip")
}

// The date, and the line of each reed that's ready.
fn date_and_lines(tab: BrowserTab) -> List<Text> {
  tab.texts(css("#date")) + tab.texts(css(".ready-reeds button"))
}

test "a week stops for a ready reed, which dries to its aim once it's pinched" {
  tab = open_garden()
  tab.click("Soak")
  aim_sorrel(tab)
  tab.press("w")
  tab.click("Next week")
  expect date_and_lines(tab) == ["Week 1, day 4", "Sorrel is ready to pinch."]
  expect tab.texts(css("#note, .forecast b")) == ["G4 +10¢", "G4 +10¢"]
    and panel(tab).stem == "42.2 cm, 3 joints"

  tab.click("Pinch the tip")
  for _ in 0..5 { tab.click("Next week") }
  expect tab.texts(css("#stage, #note")) == ["Dry, and will stand until it's cut", "A♭4 −33¢"]
  dry = panel(tab)
  expect (dry.stem, dry.tone, dry.harmony) == ("40.8 cm, 3 joints", "mellow", "pure fifth, 3:2")
}

test "no day can be passed while a reed is ready, in any tab or after a reload" {
  (first, second) = (open_garden(), open_tab("/"))
  aim_sorrel(first)
  first.click("Next week")
  waiting = saved_garden(first)
  if each(false, true) { first.reload() }
  for tab in [first, second] {
    tab.press("n")
    expect tab.is_disabled("Next day") and tab.is_disabled("Next week")
    expect date_and_lines(tab) == ["Week 1, day 4", "Sorrel is ready to pinch."]
    expect saved_garden(tab) == waiting
  }

  second.click("Pinch the tip")
  first.press("n")
  expect date_and_lines(first) == ["Week 1, day 5"] and not first.is_disabled("Next day")
}

test "the N key leaves the news up while the days wait" {
  tab = open_garden()
  for step in ["Row 1, plot 1: bare", "Sow Fen horn", "Row 4, plot 2: Sorrel"] { tab.click(step) }
  aim_sorrel(tab)
  tab.click("Next week")
  news = tab.texts(css(".news p"))
  tab.press("n")
  expect not news.is_empty() and tab.texts(css(".news p")) == news
}

test "drifting waits for a ready reed, and goes on a full three seconds after" {
  tab = open_garden()
  aim_sorrel(tab)
  tab.click("Let days drift")
  wait(20s)
  expect tab.texts(css("#date")) == ["Week 1, day 4"] and tab.is_checked("Let days drift")
  tab.click("Drop the aim")
  wait(2900ms)
  expect date_and_lines(tab) == ["Week 1, day 4"]
  wait(1100ms)
  expect date_and_lines(tab) == ["Week 1, day 5"] and panel(tab).stem == "42.8 cm, 3 joints"
  tab.click("Sip")
  expect tab.texts(css("#soil")) == ["Water in the soil: 1 sip"]
}

test "two tabs that drift at once both stop on the morning that a reed is ready" {
  (first, second) = (open_garden(), open_tab("/"))
  aim_sorrel(first)
  for tab in [first, second] { tab.click("Let days drift") }
  wait(20s)
  for tab in [first, second] {
    expect date_and_lines(tab) == ["Week 1, day 4", "Sorrel is ready to pinch."]
    expect panel(tab).stem == "42.2 cm, 3 joints"
  }
}

test "an aim outlasts the reed that it was tuned to, and ends with an early pinch or a cut" {
  tab = open_garden()
  aim_sorrel(tab)
  tab.click("Next day")
  expect panel(tab).stem == "34.6 cm, 2 joints"
  match each("cut Bittern", "pinch Sorrel", "cut Sorrel") {
    "cut Bittern" => {
      for step in ["Row 1, plot 3: Bittern", "Cut it down", "Clear the plot", "Next week"] {
        tab.click(step)
      }

      expect date_and_lines(tab) == ["Week 1, day 4", "Sorrel is ready to pinch."]
      tab.click("Sorrel is ready to pinch.")
      expect tab.texts(css("aside h2, #aim")) == ["Sorrel", "Aimed at A♭4 −33¢"]
        and panel(tab).stem == "42.2 cm, 3 joints"
    }
    "pinch Sorrel" => {
      for step in ["Pinch the tip", "Next week"] { tab.click(step) }
      expect date_and_lines(tab) == ["Week 2, day 2"]
        and saved_garden(tab)?.reed_at(16)?.is_aimed() == false
    }
    else => {
      for step in ["Cut it down", "Clear the plot", "Next week"] { tab.click(step) }
      expect date_and_lines(tab) == ["Week 2, day 2"]
    }
  }
}

test "each ready reed has its line, and the days wait for the last of them" {
  tab = open_garden(samples.ready_flutes(2))
  expect date_and_lines(tab)
    == ["Week 1, day 1", "Egret 2 is ready to pinch.", "Tansy 2 is ready to pinch."]
  for step in ["Tansy 2 is ready to pinch.", "Pinch the tip"] { tab.click(step) }
  expect date_and_lines(tab) == ["Week 1, day 1", "Egret 2 is ready to pinch."]
    and tab.is_disabled("Next day")
}

test "a ready reed's line opens Tend, whichever reed was chosen, and leaves the pinch to be made" {
  tab = open_garden()
  _ = offers_for(tab, "Curlew", "octave")
  for step in ["C♯5 +13¢ today", each("Row 4, plot 4: Alder", "Row 4, plot 2: Sorrel"), "Breed"] {
    tab.click(step)
  }

  waiting = saved_garden(tab)
  expect not tab.is_visible("Pinch the tip")
  tab.click("Sorrel is ready to pinch.")
  expect tab.texts(css("aside h2, [role=tab][aria-selected=true]")) == ["Sorrel", "Tend"]
  expect tab.is_visible("Pinch the tip") and saved_garden(tab) == waiting
}

test "the lines are on the screen beside the day buttons, even for a whole bed on a phone" {
  set_time_limit(120s)
  tab = open_garden(samples.ready_flutes(each(1, 20)))
  for width in [350, 390, 820, 1100, 1280] {
    tab.resize(width, 800)
    tab.scroll_by(css("html"), 0, -2000)
    expect not tab.overflows_horizontally(css("html, .calendar, .ready-reeds"))
    (lines, button) = (tab.bounding_box(css(".ready-reeds")), tab.bounding_box("Next week"))
    expect lines.height >= 26.0 and lines.y >= 0.0 and lines.y + lines.height <= 800.0
    expect lines.y - 20.0 < button.y + button.height and button.y < lines.y + lines.height + 20.0
  }
}

test "a chord of four is grown on purpose" {
  set_time_limit(120s)
  tab = open_garden(Garden([]))
  plots = ["Bittern", "Heron", "Curlew", "Teal"]
  for place, kind in ["Fen horn", "Marsh flute", "Owl pipe", "Shiverstem"] {
    for step in ["{bed.label(place)}: bare", "Sow {kind}"] { tab.click(step) }
  }

  tab.click("Next day")
  for place, name in plots {
    tab.click("{bed.label(place)}: {name}")
    expect tab.texts(css(".choices label:first-child option")) == ["The tuning fork"]
  }

  for place, (root, interval, offer) in [
    ("The tuning fork", "octave", "A3 +1¢ in 13 days"),
    ("Bittern", "major third", "C♯4 −20¢ in 12 days"),
    ("Bittern", "fifth", "E4 +4¢ in 10 days"),
    ("Bittern", "harmonic seventh", "G4 −37¢ in 9 days"),
  ] {
    tab.click("{bed.label(place)}: {plots[place]}")
    _ = offers_for(tab, root, interval)
    tab.click(offer)
  }

  tab.click("Next week")
  expect date_and_lines(tab) == ["Week 2, day 2"]
  for (date, name, length) in [
    ("Week 2, day 4", "Teal", "46.0 cm"),
    ("Week 2, day 5", "Curlew", "53.2 cm"),
    ("Week 2, day 7", "Heron", "63.4 cm"),
    ("Week 3, day 1", "Bittern", "79.2 cm"),
  ] {
    tab.click("Next week")
    expect date_and_lines(tab) == [Text(date), "{name} is ready to pinch."]
    for step in ["{name} is ready to pinch.", "Pinch the tip"] { tab.click(step) }
    expect panel(tab).stem.starts_with(length)
  }

  for _ in 0..5 { tab.click("Next week") }
  for place, (note, harmony) in [
    ("A3 +1¢", "the deepest in the bed"),
    ("C♯4 −20¢", "pure major third, 5:4"),
    ("E4 +4¢", "pure fifth, 3:2"),
    ("G4 −37¢", "pure harmonic seventh, 7:4"),
  ] {
    tab.click("{bed.label(place)}: {plots[place]}")
    shown = panel(tab)
    expect shown.stage.starts_with("Dry,") and shown.note == note and shown.harmony == harmony
  }
}
