// Two numbers with only white space between them.

import ./helpers { us }

test "a comma parts two numbers that would be heard as one" {
  expect us("20 $5 bills") == "twenty, five dollar bills"
  expect us("100 $20 bills") == "one hundred, twenty dollar bills"
  expect us("In 2020 5 people came") == "In twenty twenty, five people came"
  expect us("30 3rd graders") == "thirty, third graders"
  expect us("20 one-way tickets") == "twenty, one-way tickets"
  expect us("2 .22 rifles") == "two, point two two rifles"
  expect us("0.5\t5") == "zero point five,\tfive"
  expect us("20 5x") == "twenty, five X"
}

test "nothing is added where they can't be" {
  expect us("2 $5 bills and 20 $10 bills") == "two five dollar bills and twenty ten dollar bills"
  expect us("a 20 point lead, a 20 second delay") == "a twenty point lead, a twenty second delay"
  expect us("20 million, 100 hundreds") == "twenty million, one hundred hundreds"
}
