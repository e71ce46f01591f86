// Amounts that describe a noun, and so have a singular unit.

import ./helpers { us }

test "an amount between the or a possessive and a noun is singular" {
  expect us("The $2 billion deal closed.") == "The two billion dollar deal closed."
  expect us("Ford's $3.50 fee covers its 5 kg battery.")
    == "Ford's three dollar and fifty cent fee covers its five kilogram battery."
  expect us("our 2 lb. children's pack") == "our two pound children's pack"
}

test "an amount that describes no noun stays plural" {
  expect us("The $2 billion raised in May and the $500 she owed are gone.")
    == "The two billion dollars raised in May and the five hundred dollars she owed are gone."
  expect us("He paid her $5 yesterday.") == "He paid her five dollars yesterday."
  expect us("It's 5 kg heavier") == "It's five kilograms heavier"
  expect us("the $5 Ann owes") == "the five dollars Ann owes"
}
