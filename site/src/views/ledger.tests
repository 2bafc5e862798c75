import test_tabs { BrowserTab, css }
import ../helpers { open_garden, pair }
import ../rules/samples
import ../rules/postcard
import ../rules/reed { Reed }

with test_tabs

test "each reed is listed with the winds that it sings in, deepest first" {
  tab = open_garden(samples.flutes([(0, 487), (1, 987)], age: 22))
  expect tab.texts(css("tbody tr")) == [
    "Heron F3 −31¢ N NE E SE S SW W NW 98.7 cm 7 Resting mellow",
    "Bittern F4 −31¢ N NE SE S SW W NW 48.7 cm 3 Resting mellow",
  ]
}

test "the chords follow the wind's strength" {
  tab = open_garden(pair())
  tab.type("Wind strength", "40")
  expect tab.texts(css(".winds")) == ["", "N NE E SE S SW NW"]
}

test "a reed's name leads to its plot" {
  tab = open_garden(pair())
  tab.click(css(".ledger button", text: "Bittern"))
  expect tab.texts(css("aside h2")) == ["Bittern"] and tab.is_focused("Row 4, plot 1: Bittern")
}

test "a dry reed is listed at its shrunken length" {
  tab = open_garden(samples.flutes([(0, 987)], age: 42))
  expect tab.texts(css("tbody tr")) == ["Bittern F3 +27¢ N NE E SE S SW W NW 95.4 cm 7 Dry mellow"]
}

// The notes that are found by reading down a wind's column.
fn column_of(tab: BrowserTab, from: Direction) -> List<Text> {
  row_notes = tab.texts(css("tbody tr > :nth-child(2)"))
  var marked = List<Text>()
  for row, winds in tab.texts(css(".winds")) {
    if " {winds} ".contains(" {from.letters} ") { marked.push(row_notes[row]) }
  }

  marked
}

test "the first garden's west column has all eight of its notes" {
  tab = open_garden()
  expect column_of(tab, :west).join(", ")
    == "C♯3 −45¢, A♭3 −44¢, C♯4 −45¢, E♭4 −43¢, A♭4 −42¢, B♭4 +23¢, C♯5 −48¢, A♭5 −46¢"
  expect tab.texts(css("tbody tr"))[10..]
    == ["Teal, hole 1 A♭5 −46¢ NE E SE S SW W NW 20.2 cm 4 Resting clear, fluttering, breathy"]
}

// Every plot has a reed with three open holes, which makes the most notes that there can be.
fn riddled_bed() -> Garden {
  var reeds = List<(Place, Reed)>()
  for place in 0..20 {
    var plant = samples.flute(700 + place, number: place)
    for height in [200, 350, 500] { plant.bore_hole(height + 5 * place) }
    reeds.push((place, plant))
  }

  Garden(reeds)
}

test "each wind's column has just the notes that sound in it, in any bed" {
  set_time_limit(120s)
  luck = each(0..=8)
  planted = if luck == 0 { riddled_bed() } else { samples.thicket(luck) }
  tab = open_garden(planted)
  for speed in [120, 0, 40 + luck, 60 + luck, 90 + luck] {
    tab.type("Wind strength", "{speed}")
    for from in Direction.all {
      sounding = chord.tones(planted, Wind { from, speed }).map(tone => tone.pitch)
      expect column_of(tab, from) == sounding.sorted().map(notes.name)
    }
  }
}

fn rows_of(tab: BrowserTab, name: Str) -> List<Text> {
  tab.texts(css("tbody tr")).filter(row => row.starts_with(name))
}

test "a hole's winds are its own, and it keeps its row when it's silent" {
  tab = open_garden()
  (speed, hole_winds) = each((47, "NE E SE S SW W NW "), (46, ""))
  tab.type("Wind strength", "{speed}")
  expect rows_of(tab, "Teal") == [
    "Teal E♭4 −43¢ NE E SE S SW W NW 55.5 cm 4 Resting clear, fluttering, breathy",
    "Teal, hole 1 A♭5 −46¢ {hole_winds}20.2 cm 4 Resting clear, fluttering, breathy",
  ]
}

test "a hole has no row while it's waxed, and sinks with its stem as that dries" {
  tab = open_garden()
  for step in ["Teal, hole 1", "Wax over hole 1"] { tab.click(step) }
  expect tab.texts(css("aside h2")) == ["Teal"] and tab.count(css("tbody tr")) == 10
  for step in ["Wax over hole 1", "Next week", "Next week", "Next week"] { tab.click(step) }
  [row] = rows_of(tab, "Teal, hole 1") else panic("the hole should have one row")
  expect row.starts_with("Teal, hole 1 A♭5 +47¢ ")
  expect row.ends_with(" 19.1 cm 4 Dry clear, fluttering, breathy")
}

test "holes are numbered as their wax switches are, at home and on a visit" {
  var plant = samples.flute(987, age: 22)
  for height in [487, 237, 687] { plant.bore_hole(height) }
  plant.set_wax(0, true)
  planted = Garden([(3, plant)])
  is_visit = each(false, true)
  tab = open_garden(if is_visit { pair() } else { planted })
  if is_visit { tab.visit("/#visit={postcard.write(planted)}") }
  expect rows_of(tab, "Bittern,") == [
    "Bittern, hole 3 B3 −14¢ 68.7 cm 7 Resting mellow",
    "Bittern, hole 2 F5 −31¢ 23.7 cm 7 Resting mellow",
  ]

  tab.click("Bittern, hole 2")
  expect tab.texts(css("aside h2")) == ["Bittern"] and tab.is_focused("Row 1, plot 4: Bittern")
}

test "all eighty rows of the fullest table are shown, however it's sorted" {
  tab = open_garden(riddled_bed())
  for (header, first_two) in [
    ("Reed", ["Alder", "Alder, hole 1"]),
    ("Reed", ["Yarrow, hole 3", "Yarrow, hole 2"]),
    ("Length", ["Bittern, hole 1", "Heron, hole 1"]),
    ("Length", ["Osier", "Linnet"]),
  ] {
    tab.click(css("th button", text: header))
    listed = tab.texts(css("tbody button"))
    expect listed.size == 80 and listed[0] == first_two[0] and listed[1] == first_two[1]
  }
}
