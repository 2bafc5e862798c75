import test_tabs { BrowserTab, css, open_tab, wait }
import ../helpers { aim_sorrel, note_and_stem, offers_for, open_garden, panel, saved_garden }
import ../rules/garden { Garden }
import ../rules/samples
import ../rules/names
import ../rules/reed { Seed }

with test_tabs

// What's beside "Trim 1 mm", and then what's beside "Trim 1 cm".
fn outcomes(tab: BrowserTab) -> List<Text> { tab.texts(css(".trim p")) }

fn buttons_on(tab: BrowserTab) -> List<Text> { tab.texts(css(".trim button:not([disabled])")) }

test "each trim takes its length off at once, and gives the note beside it" {
  tab = open_garden()
  tab.click("Row 4, plot 4: Alder")
  expect note_and_stem(tab) == ("E4 +41¢", "49.9 cm, 4 joints")
  expect outcomes(tab) == ["E4 +45¢", "F4 −24¢"]
  tab.click("Trim 1 mm")
  expect note_and_stem(tab) == ("E4 +45¢", "49.8 cm, 4 joints") and outcomes(tab)[1] == "F4 −21¢"
  tab.click("Trim 1 cm")
  expect note_and_stem(tab) == ("F4 −21¢", "48.8 cm, 4 joints")
  expect tab.has_text(css("#stage"), "Dry,") and tab.is_visible("Over Bittern")
  expect panel(tab).harmony == "38¢ above the major third"
}

test "an aim that falls flat is trimmed into tune, but not until the reed is dry" {
  tab = open_garden()
  _ = offers_for(tab, "The tuning fork", "octave")
  for step in ["A4 −10¢ in 2 days", "Next week", "Pinch the tip"] {
    tab.click(step)
    expect tab.count(css(".trim")) == 0
  }

  for _ in 0..4 { tab.click("Next week") }
  expect tab.has_text(css("#stage"), "Drying") and tab.count(css(".trim")) == 0
  tab.click("Next week")
  expect note_and_stem(tab) == ("A4 −10¢", "37.9 cm, 2 joints")
  tab.click("Trim 1 mm")
  expect note_and_stem(tab) == ("A4 −5¢", "37.8 cm, 2 joints")
  tab.click("Trim 1 mm")
  expect note_and_stem(tab) == ("A4 −1¢", "37.7 cm, 2 joints")
}

test "a reed that was never pinched can lose a joint, and isn't said to have grown fewer" {
  tab = open_garden()
  for _ in 0..2 { tab.click("Next week") }
  _ = offers_for(tab, "Bittern", "fifth")
  tab.click("A♭4 −33¢ in 1 day")
  for _ in 0..4 { tab.click("Next week") }
  expect note_and_stem(tab) == ("A♭4 −33¢", "40.8 cm, 3 joints")
  tab.click("Trim 1 cm")
  expect note_and_stem(tab) == ("A♭4 +8¢", "39.8 cm, 3 joints")
  tab.click("Trim 1 cm")
  expect note_and_stem(tab) == ("A4 −49¢", "38.8 cm, 2 joints")
  expect tab.texts(css("#finished")) == ["It has 2 joints, and will never have more."]
}

test "a pinched reed's button is off where the trim would cost it a joint" {
  tab = open_garden(Garden([(16, samples.dry_pinched_flute(422))]))
  tab.click("Trim 1 cm")
  expect note_and_stem(tab) == ("A♭4 +8¢", "39.8 cm, 3 joints") and buttons_on(tab) == ["Trim 1 mm"]
  tab.click("Trim 1 mm")
  expect buttons_on(tab).is_empty()
  expect outcomes(tab)
    == List.filled(2, "It would lose a joint, and a pinched reed keeps them all.")
  expect tab.texts(css("#finished")) == ["It was pinched at 3 joints, and will never have more."]
}

test "trims stop short of a waxed hole, which keeps its note and its wax" {
  var plant = samples.dry_holed_flute(400, 340)
  plant.set_wax(0, true)
  tab = open_garden(Garden([(16, plant)]))
  expect panel(tab).stem == "38.6 cm, 2 joints" and tab.texts(css(".hole b")) == ["B4 +31¢"]
  tab.click("Trim 1 cm")
  expect note_and_stem(tab) == ("A4 +3¢", "37.6 cm, 2 joints")
  for _ in 0..9 {
    expect buttons_on(tab) == ["Trim 1 mm"] and outcomes(tab)[1] == "It would end too near a hole."
    tab.click("Trim 1 mm")
  }

  expect note_and_stem(tab) == ("A4 +44¢", "36.7 cm, 2 joints") and buttons_on(tab).is_empty()
  expect outcomes(tab) == List.filled(2, "It would end too near a hole.")
  expect tab.is_checked("Wax over hole 1") and tab.texts(css(".hole b")) == ["B4 +31¢"]
}

test "the shortest reed can't be trimmed" {
  tab = open_garden(Garden([(16, samples.dry_pinched_flute(160))]))
  expect panel(tab).stem == "15.4 cm, 1 joint"
  expect tab.is_disabled("Trim 1 mm") and tab.is_disabled("Trim 1 cm")
  expect outcomes(tab) == List.filled(2, "It would be shorter than a reed can be.")
}

test "a reed that's trimmed from its full length doesn't grow again" {
  tab = open_garden(Garden([(16, Reed(0, Seed.wild(:horn), length: 1400).after_nights(42))]))
  expect panel(tab).stem == "136.5 cm, 12 joints"
  tab.click("Trim 1 cm")
  expect note_and_stem(tab) == ("B2 +34¢", "135.5 cm, 12 joints")
  trimmed = saved_garden(tab)?.plots
  tab.press("w")
  tab.click("Next week")
  expect note_and_stem(tab) == ("B2 +34¢", "135.5 cm, 12 joints")
  expect saved_garden(tab)?.plots == trimmed and tab.count(css(".pourings, .offers")) == 0
}

test "the chord and the table follow a trim, which outlasts a reload and a week, in every tab" {
  (first, second) = (open_garden(), open_tab("/"))
  for tab in [first, second] { tab.click("Row 4, plot 4: Alder") }
  for step in ["Listen", "Wind from the south"] { first.click(step) }
  expect first.texts(css(".chord li")).has("E4 +41¢")
  for step in ["Trim 1 mm", "Trim 1 cm"] { first.click(step) }
  sounding = first.texts(css(".chord li"))
  expect sounding.has("F4 −21¢") and not sounding.has("E4 +41¢")
  expect first.texts(css("#reed-18 .song text")) == ["F4"]
  expect first.texts(css("tbody tr")).filter(row => row.starts_with("Alder"))
    == ["Alder F4 −21¢ N E SE S SW NW 48.8 cm 4 Dry clear, hollow"]

  trimmed: (Text, Text) = ("F4 −21¢", "48.8 cm, 4 joints")
  expect note_and_stem(second) == trimmed
  first.reload()
  first.click("Row 4, plot 4: Alder")
  expect note_and_stem(first) == trimmed
  first.click("Next week")
  expect [first, second].all(tab => note_and_stem(tab) == trimmed)
}

test "a trimmed reed is drawn shorter, with the joints that it has left" {
  tab = open_garden(samples.flutes([(16, 414)], age: 42))
  tab.click("Trim 1 cm")
  wait(5s)

  // 390 mm are 89.7 units of the picture.
  expect tab.attribute(css("#reed-16 .stem"), "d")?.ends_with(" -89.7") == true
  expect tab.attribute(css("#reed-16 .joints"), "d")?.bytes.count(byte => byte == 'M') == 2
}

test "new offers follow a trimmed root, and an aim that was tuned to it stays" {
  tab = open_garden()
  aim_sorrel(tab)
  tab.click("Row 1, plot 3: Bittern")
  expect note_and_stem(tab) == ("C♯3 −45¢", "126.3 cm, 11 joints")
  for _ in 0..3 { tab.click("Trim 1 cm") }
  expect note_and_stem(tab) == ("C♯3 −4¢", "123.3 cm, 11 joints")
  tab.click("Row 4, plot 2: Sorrel")
  expect tab.texts(css("#aim, #days-left"))
    == ["Aimed at A♭4 −33¢", "3 days left. It's watered for you."]
  expect offers_for(tab, "Bittern", "fifth") == ["A♭4 −9¢ in 3 days", "A♭3 +6¢ in 8 days"]
}

test "a reed can be trimmed while the days wait, and they go on waiting" {
  tab = open_garden()
  _ = offers_for(tab, "Curlew", "octave")
  for step in ["C♯5 +13¢ today", "Row 4, plot 4: Alder", "Trim 1 mm"] { tab.click(step) }
  expect panel(tab).stem == "49.8 cm, 4 joints"
  expect tab.is_disabled("Next day") and tab.is_disabled("Next week")
  for step in ["Breed", "Sorrel is ready to pinch."] { tab.click(step) }
  expect tab.texts(css("aside h2")) == ["Sorrel"] and tab.is_visible("Pinch the tip")
  expect saved_garden(tab)?.reed_at(16)?.is_pinched == false
}

test "two tabs trim one reed by turns while days drift, and both halves of a double click count" {
  (first, second) = (open_garden(), open_tab("/"))
  for tab in [first, second] { tab.click("Row 4, plot 4: Alder") }
  second.click("Let days drift")
  for tab in [first, second, first] {
    shown = outcomes(tab)[0]
    tab.click("Trim 1 mm")
    wait(3s)
    expect [first, second].all(either => panel(either).note == shown)
  }

  second.double_click("Trim 1 mm")
  expect panel(first).stem == "49.4 cm, 4 joints" and first.is_visible("Week 1, day 4")
}

test "a trim makes its own change to the saved garden in every plot, and no other" {
  set_time_limit(120s)
  var expected = samples.flutes(List.filled_by(20, place => (place, 600 + place)), age: 42)
  _ = expected.accept_gift(Seed.wild(:horn).wall)
  tab = open_garden(expected)
  for (place, seen) in expected.reeds() {
    cut = Trim.all[place % 2]
    for step in ["{bed.label(place)}: {names.of(place)}", Text(cut.label)] { tab.click(step) }
    expected.trim(place, seen, cut)
    expect saved_garden(tab) == expected and expected.reed_at(place) != seen
  }
}
