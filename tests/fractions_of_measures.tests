// Fractions before a measure that's written out, where they could be taken for dates.

import ./helpers { us }

test "a fraction of a measure is no date" {
  expect us("The house sits on 3/4 acre.") == "The house sits on three quarters acre."
  expect us("Lay it on 3/4-inch plywood.") == "Lay it on three quarters-inch plywood."
  expect us("It runs on 1/2 gallon.") == "It runs on one half gallon."
}

test "any other date stays one before a unit's name" {
  expect us("On 12/25 yard waste stays.") == "On December twenty-fifth yard waste stays."
  expect us("On 3/4 hours change.") == "On March fourth hours change."
}
