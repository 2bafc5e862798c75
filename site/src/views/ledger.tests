import test_tabs { css }
import ../helpers { open_garden, pair }
import ../rules/helpers as rules_helpers

with test_tabs

test "each reed is listed with the winds that it sings in, deepest first" {
  tab = open_garden(rules_helpers.flutes([(0, 487), (1, 987)], age: 22))
  expect tab.texts(css("tbody tr")) == [
    "Heron F3 −31¢ N NE E SE S SW W NW 98.7 cm 7 Resting mellow",
    "Bittern F4 −31¢ N NE SE S SW W NW 48.7 cm 3 Resting mellow",
  ]
}

test "the chords follow the wind's strength" {
  tab = open_garden(pair())
  tab.type("Wind strength", "40")
  expect tab.texts(css(".winds")) == ["", "N NE E SE S SW NW"]
}

test "a reed's name leads to its plot" {
  tab = open_garden(pair())
  tab.click(css(".ledger button", text: "Bittern"))
  expect tab.texts(css("aside h2")) == ["Bittern"] and tab.is_focused("Row 4, plot 1: Bittern")
}

test "a dry reed is listed at its shrunken length" {
  tab = open_garden(rules_helpers.flutes([(0, 987)], age: 42))
  expect tab.texts(css("tbody tr")) == ["Bittern F3 +27¢ N NE E SE S SW W NW 95.4 cm 7 Dry mellow"]
}
