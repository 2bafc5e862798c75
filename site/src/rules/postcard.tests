import ./samples { flute, thicket }
import ./reed { Seed }
import ./starter

test "the first garden reads back from a short text" {
  text = write(starter.garden())
  expect read(text)?.reeds() == starter.garden().reeds()
  expect text.size < 1000
}

test "any reeds read back, without their aims" (reeds: List<(Place, Reed)>) {
  garden = Garden(reeds)
  var unaimed = garden.reeds()
  for edit entry in unaimed { entry.1.drop_aim() }
  expect read(write(garden))?.reeds() == unaimed
}

test "any garden that was grown reads back, with all its holes" (luck: u8) {
  grown = thicket(luck)
  expect read(write(grown))?.reeds() == grown.reeds()
}

test "an aim leaves no trace in a link" {
  var plant = flute(305)
  unaimed = write(Garden([(16, plant)]))
  plant.set_aim(422)
  expect plant.is_aimed() and write(Garden([(16, plant)])) == unaimed
}

test "a text that has been cut short isn't read" {
  text = write(starter.garden())
  for size in 0..text.size { expect read(text.first_bytes(size)) is none }
}

test "a reed may have the largest number there is" {
  plant = Reed(1 << 56, Seed.wild(:flute))
  expect read(codec.base64_url(bytes.encode(Postcard { reeds: [(0, plant)] })))?.reed_at(0) == plant
}

// A link that has been sent can't be sent again, and a round trip wouldn't notice a new format.
test "a link that the page has already given out still reads" {
  var plant = flute(487, number: 3, age: 14)
  plant.bore_hole(237)
  plant.set_wax(0, true)
  plant.pinch()
  sent = "gd5AYWIQhwAz3WV2a0Kq1tPp7CbtoQL_bjujGO0BDgMBAIIwQzOKweVowHzyhFQPk5QayLTRGEsPGDcYLRnnAQ"
  expect read(sent)?.reeds() == [(16, plant)]
}
