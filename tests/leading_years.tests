// Four digits before a named month and its day, which may be the year or some other number.

import ./helpers { us }

test "a number before a date doesn't let an impossible day be heard" {
  expect us("Invoice 4416 Feb 29, 2023")
    == "Invoice four thousand four hundred sixteen Feb two nine, two zero two three"
}

test "a number that's no year of the date stays in its place" {
  expect us("Invoice 4417 Feb 29, 2024")
    == "Invoice four thousand four hundred seventeen February twenty-ninth, twenty twenty-four"
  expect us("Flight 1549 January 15, 2009")
    == "Flight fifteen forty-nine January fifteenth, two thousand nine"
  expect us("Room 1204 June 5") == "Room one thousand two hundred four June fifth"
}

expect us("2024 June 5") == "June fifth, twenty twenty-four"
