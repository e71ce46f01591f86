// Words and names that start as a unit is written.

import ./helpers { us }

test "in stays a word before a hyphenated word" {
  expect us("There are 400 in long-term care.") == "There are four hundred in long-term care."
}

test "a capital that a hyphen joins to a word or a bare number is no unit" {
  expect us("Send your 2023 W-2.") == "Send your twenty twenty-three W-two."
  expect us("We sell 5 L-shaped desks.") == "We sell five L-shaped desks."
}

expect us("It is 5 in long, at 5 V-12 V.")
  == "It is five inches long, at five volts to twelve volts."
