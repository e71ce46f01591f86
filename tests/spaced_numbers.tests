// Numbers whose thousands are set off by spaces.

import ./helpers { us }

test "groups of digits with spaces between them are one number" {
  expect us("It holds 10 000 kg and cost €1 250 000.")
    == "It holds ten thousand kilograms and cost one million two hundred fifty thousand euros."
  expect us("12\u{202f}500 people") == "twelve thousand five hundred people"
}

test "with ordinary spaces, they're two unless the last is 000" {
  expect us("Add 2 400 g cans.") == "Add two four hundred gram cans."
}
