// An "m" that touches its number, which may be millions or meters.

import aloud { Reader, Unit }
import ./helpers { us }

test "meters don't become millions" {
  expect us("She won the 400m hurdles.") == "She won the four hundred meter hurdles."
  expect us("A depth of 30m makes it hard.") == "A depth of thirty M makes it hard."
}

test "a caller's unit comes before million" {
  var reader = Reader.new()
  expect reader.read("5M users").text == "five million users"
  reader.add_unit(Unit { written: "M", singular: "molar", plural: "molar" })
  expect reader.read("Use 2M solutions.").text == "Use two molar solutions."
}

expect us("It has 5m users and 2m tonnes.") == "It has five million users and two million tonnes."
