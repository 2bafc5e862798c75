import test_tabs { BrowserTab, css }
import ../helpers { open_garden, pair }
import ../rules/helpers as rules_helpers
import ../rules/reed { Reed, Seed }

with test_tabs

test "each reed is listed with the winds that it sings in, deepest first" {
  tab = open_garden(rules_helpers.flutes([(0, 487), (1, 987)], age: 22))
  expect tab.texts(css("tbody tr")) == [
    "Heron F3 −31¢ N NE E SE S SW W NW 98.7 cm 7 Resting mellow",
    "Bittern F4 −31¢ N NE SE S SW W NW 48.7 cm 3 Resting mellow",
  ]
}

test "the chords follow the wind's strength" {
  tab = open_garden(pair())
  tab.type("Wind strength", "40")
  expect tab.texts(css(".winds")) == ["", "N NE E SE S SW NW"]
}

test "a reed's name leads to its plot" {
  tab = open_garden(pair())
  tab.click(css(".ledger button", text: "Bittern"))
  expect tab.texts(css("aside h2")) == ["Bittern"] and tab.is_focused("Row 4, plot 1: Bittern")
}

test "a dry reed is listed at its shrunken length" {
  tab = open_garden(rules_helpers.flutes([(0, 987)], age: 42))
  expect tab.texts(css("tbody tr")) == ["Bittern F3 +27¢ N NE E SE S SW W NW 95.4 cm 7 Dry mellow"]
}

// The notes that are found by reading down a wind's column.
fn column_of(tab: BrowserTab, from: Direction) -> List<Text> {
  row_notes = tab.texts(css("tbody tr > :nth-child(2)"))
  var marked = List<Text>()
  for row, winds in tab.texts(css(".winds")) {
    if " {winds} ".contains(" {from.letters} ") { marked.push(row_notes[row]) }
  }

  marked
}

test "the first garden's west column has all eight of its notes" {
  tab = open_garden()
  expect column_of(tab, :west).join(", ")
    == "C♯3 −45¢, A♭3 −44¢, C♯4 −45¢, E♭4 −43¢, A♭4 −42¢, B♭4 +23¢, C♯5 −48¢, A♭5 −46¢"
  expect tab.texts(css("tbody tr"))[10..]
    == ["Teal, hole 1 A♭5 −46¢ NE E SE S SW W NW 20.2 cm 4 Resting clear, fluttering, breathy"]
}

// Every plot has a reed with three open holes, which makes the most notes that there can be.
fn riddled_bed() -> Garden {
  var reeds = List<(Place, Reed)>()
  for place in 0..20 {
    var plant = Reed(place, Seed.wild(:flute), length: 700 + place)
    for height in [200, 350, 500] { plant.bore_hole(height + 5 * place) }
    reeds.push((place, plant))
  }

  Garden(reeds)
}

test "each wind's column has just the notes that sound in it, in any bed" {
  set_time_limit(120s)
  luck = each(0..=8)
  planted = if luck == 0 { riddled_bed() } else { rules_helpers.thicket(luck) }
  tab = open_garden(planted)
  for speed in [120, 0, 40 + luck, 60 + luck, 90 + luck] {
    tab.type("Wind strength", "{speed}")
    for from in Direction.all {
      sounding = chord.tones(planted, Wind { from, speed }).map(tone => tone.pitch)
      expect column_of(tab, from) == sounding.sorted().map(notes.name)
    }
  }
}
