// Words and names that start as a unit is written.

import aloud { Reader, Unit }
import ./helpers { us, us_with }

test "in is a preposition before an adjective that has a noun of its own" {
  expect us("born in 1984 in deep poverty") == "born in nineteen eighty-four in deep poverty"
  expect us("She scored 20 in high school") == "She scored twenty in high school"
}

test "in is still inches where the adjective is the amount's" {
  expect us("5 in wide and 6 in long, or 2 in deep at most")
    == "five inches wide and six inches long, or two inches deep at most"
  expect us("a 5 in long nail") == "a five inch long nail"
  expect us("5 in wide x 7 in high") == "five inches wide x seven inches high"
}

test "in stays a word before a hyphenated word" {
  expect us("There are 400 in long-term care.") == "There are four hundred in long-term care."
}

test "a capital that a hyphen joins to a word or a bare number is no unit" {
  expect us("Send your 2023 W-2.") == "Send your twenty twenty-three W-two."
  expect us("We sell 5 L-shaped desks.") == "We sell five L-shaped desks."
}

expect us("It is 5 in long, at 5 V-12 V.")
  == "It is five inches long, at five volts to twelve volts."

test "in is inches before a hyphenated word after a, an or feet, or with no space before it" {
  before = each("a", "An", "6 ft", "6 ft.", "6 feet", "6 foot", "6'", "6′")
  expect us("{before} 8 in long-handled").contains("eight inch")
  expect us("8in long-handled, 8-in long-handled")
    == "eight inches long-handled, eight inch long-handled"
  expect us("It is 5 in long--or so") == "It is five inches long--or so"
}

test "only a, an or ft keeps inches before a noun, and only ft keeps them before a pause" {
  (before, has_inches_before_noun, has_inches_before_pause) = each(
    ("6 ft", true, true),
    ("6 FT", true, false),
    ("a", true, false),
    ("6 feet", false, false),
    ("some", false, false),
  )

  expect us("{before} 8 in long nails").contains("eight inch") == has_inches_before_noun
  expect us("{before} 8 in, or so").contains("eight inch") == has_inches_before_pause
}

test "a capital is still a unit before a number that has one too" {
  expect us("5 V-12V, 5 V-12 volts") == "five volts to twelve volts, five volts-twelve volts"
  expect us("1 W-2.5 kW, 20° C-25° C")
    == "one watt to two point five kilowatts, twenty degrees Celsius to twenty-five degrees Celsius"
}

test "a capital is a unit if it has no space before it, or has a dash after it" {
  expect us("5V-rated, 5-V-rated, 5 V–rated")
    == "five volts-rated, five volt-rated, five volts–rated"
  expect us("5 MW-class, 5 m-long") == "five megawatts-class, five meters-long"
}

expect us("Use a 90° F-clamp.") == "Use a ninety degree F-clamp."

expect us_with("«12 V»-powered, «5 W-2 in»", [:measurement; 2])
  == "twelve volts-powered, five watts to two inches"

test "a caller's letter is no unit in a hyphenated word, unless the hyphen is part of its form" {
  var reader = Reader.new()
  reader.add_unit(Unit { written: "N", singular: "newton", plural: "newtons" })
  expect reader.read("5 N-type, 5 N-8 N").text == "five N-type, five newtons to eight newtons"
  reader.add_unit(Unit { written: "N-m", singular: "newton meter", plural: "newton meters" })
  expect reader.read("5 N-m").text == "five newton meters"
}

// If each letter searched the rest of the text, this would take far longer than a test may.
test "a long chain of letters and numbers is read in one pass" {
  expect us("5 V-".repeat(20_000) + "5 V").words().list().count(word => word.starts_with("volts"))
    == 20_001
}
