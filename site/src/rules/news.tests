import ./reed { Seed }

fn flute(number: Size, age: reed.Age) -> Reed {
  Reed(number, Seed.wild(:flute), length: 400, age: age)
}

test "each kind of event is told once, with all the reeds that it befell" {
  var bored = flute(0, 14)
  bored.bore_hole(200)
  before = Garden([(0, flute(0, 13)), (1, flute(1, 13)), (2, flute(2, 20)), (3, flute(3, 41))])
  after =
    Garden([(0, bored), (1, flute(1, 14)), (2, flute(2, 21)), (3, flute(3, 42)), (4, flute(4, 0))])
  expect between(before, after) == [
    "A beetle bored a new note in Bittern.",
    "Alder sprouted.",
    "Curlew finished growing.",
    "Bittern and Heron came into seed.",
    "Teal dried out.",
  ]
  expect between(after, after).is_empty()
}

expect listed(["A", "B", "C"]) == "A, B and C" and listed(["A", "B", "C", "D", "E"]) == "5 reeds"
