import ./samples { flute }

test "each kind of event is told once, with all the reeds that it befell" {
  var bored = flute(400, number: 0, age: 14)
  bored.bore_hole(200)
  before = Garden([
    (0, flute(400, number: 0, age: 13)),
    (1, flute(400, number: 1, age: 13)),
    (2, flute(400, number: 2, age: 20)),
    (3, flute(400, number: 3, age: 41)),
  ])
  after = Garden([
    (0, bored),
    (1, flute(400, number: 1, age: 14)),
    (2, flute(400, number: 2, age: 21)),
    (3, flute(400, number: 3, age: 42)),
    (4, flute(400, number: 4, age: 0)),
  ])
  expect between(before, after) == [
    "A beetle bored a new note in Bittern.",
    "Alder sprouted.",
    "Curlew finished growing.",
    "Bittern and Heron came into seed.",
    "Teal dried out.",
  ]
  expect between(after, after).is_empty()
}

expect listed(["A", "B", "C"]) == "A, B and C" and listed(["A", "B", "C", "D", "E"]) == "5 reeds"
