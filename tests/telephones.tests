import ./helpers { classes, us }

test "a telephone number is read digit by digit, with a pause between its groups" {
  expect us("555-0142") == "five five five, zero one four two"
  expect us(each("(212) 555-0142", "212.555.0142"))
    == "two one two, five five five, zero one four two"
  expect us("+44 20 7946 0958")
    == "plus four four, two zero, seven nine four six, zero nine five eight"
  expect classes("1-800-555-0142") == [:telephone]
  expect us("500-1000 (212)") == "five hundred to one thousand (two hundred twelve)"
}
