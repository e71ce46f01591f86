// An "m" that touches its number, which may be millions or meters.

import aloud { Reader, Unit }
import ./helpers { classes, uk, us, us_with, vocabulary }

test "meters don't become millions" {
  expect us("She won the 400m hurdles.") == "She won the four hundred meter hurdles."
  expect us("A depth of 30m makes it hard.") == "A depth of thirty M makes it hard."
}

test "a caller's unit comes before million" {
  var reader = Reader.new()
  expect reader.read("5M users").text == "five million users"
  reader.add_unit(Unit { written: "M", singular: "molar", plural: "molar" })
  expect reader.read("Use 2M solutions.").text == "Use two molar solutions."
}

test "a caller's unit doesn't come before thousand" {
  var reader = Reader.new()
  reader.add_unit(Unit { written: "K", singular: "kelvin", plural: "kelvins" })
  expect reader.read("It is at 300K.").text == "It is at three hundred kelvins."
  expect reader.read("It has 300K users.").text == "It has three hundred thousand users."
}

expect us("It has 5m users and 2m tonnes.") == "It has five million users and two million tonnes."

const counted: List<Text> = """
  people men women children users viewers customers visitors voters workers jobs homes shares copies
  tonnes barrels miles meters metres feet inches liters ounces hours years calories watts degrees
  yards dollars euros pounds cents francs rupees pesos knots
  """.words()
  .map(word => copy word)

const measured: List<Text> = ["hurdles", "heats", "finals", "races", "relays", "cables"]

const amounts: List<Text> = ["1", "30", "400", "2.5", "1,500", "5-10", "-5", "1 1/2"]

test "an m is heard as million exactly before what's counted in millions" {
  var reader = Reader.new(each(aloud.american, aloud.british))
  reader.add_unit(Unit { written: "kn", singular: "knot", plural: "knots" })
  before = each("", "the ", "a depth of ")
  for amount in amounts {
    number = reader.read("{before}{amount}").text
    for word in counted + measured + vocabulary + ["makes", "means", "walls", "tons", "lbs"] {
      spoken = reader.read("{before}{amount}m {word}").text

      // With a space, the m is always meters.
      meters = reader.read("{before}{amount} m {word}").text
      if counted.has(word) {
        expect spoken == "{number} million {word}"
      } else if measured.has(word) {
        expect spoken == meters
      } else {
        expect spoken == meters or spoken == "{number} M {word}"
      }
    }
  }
}

test "a caller's m or M is that unit before any word, as it is after a space" {
  var reader = Reader.new()
  written = each("m", "M")
  reader.add_unit(Unit { written, singular: "mole", plural: "moles" })
  for amount in amounts {
    for word in counted + measured + vocabulary {
      expect reader.read("{amount}{written} {word}").text
        == reader.read("{amount} {written} {word}").text
    }
  }
}

test "an m that may be meters or millions is said as a letter, in its number's phrase" {
  expect uk("2.5m walls, 5-10m tons") == "two point five M walls, five to ten M tons"
  expect classes("30m makes, 400m races") == [:number, :measurement]
}

test "the word after an amount has no say in a price's m, a hinted m, a capital M, a k or a bn" {
  expect us("$30m makes, 30m EUR makes")
    == "thirty million dollars makes, thirty million euros makes"
  expect us("30M makes, 5k races, 2bn cables")
    == "thirty million makes, five thousand races, two billion cables"
  expect us_with("«30m» makes, «30m» users", [:number, :measurement])
    == "thirty million makes, thirty meters users"

  var reader = Reader.new()
  reader.add_unit(Unit { written: "M", singular: "molar", plural: "molar" })
  expect reader.read("$2M, 5m users").text == "two million dollars, five million users"
}
