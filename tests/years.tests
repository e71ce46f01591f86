import ./helpers { classes, uk, us }

test "the neighbors tell a year from a count" {
  expect us("1984 was cold") == "nineteen eighty-four was cold"
  expect us("1984 people") == "one thousand nine hundred eighty-four people"
  expect us("In 1968 students marched") == "In nineteen sixty-eight students marched"
  expect us("in 1066") == "in ten sixty-six"
  expect us("1200 BC") == "twelve hundred BC"
  expect uk("since 2005") == "since two thousand and five"
  expect classes(each("1066", "in 4500", "1,984", "1984.5")) == [:number]
}

test "ranges of years" {
  expect us("1914–1918") == "nineteen fourteen to nineteen eighteen"
  expect us("1990-95") == "nineteen ninety to ninety-five"
  expect us("2019/20") == "twenty nineteen to twenty"
  expect classes("1995-90") == [:spelled]
}

test "decades" {
  expect us("the 1990s, 1800's and 2000s")
    == "the nineteen nineties, eighteen hundreds and two thousands"
  expect us("'80s music in her mid-30s") == "eighties music in her mid-thirties"
  expect us("1000s of bees") == "thousands of bees"
}

expect us("the year 2525") == "the year twenty-five twenty-five"

test "a year may come before a plural, after the or a possessive" {
  expect us("The 1968 riots hurt Ford's 1969 sales.")
    == "The nineteen sixty-eight riots hurt Ford's nineteen sixty-nine sales."
  expect us("their 1990-95 seasons") == "their nineteen ninety to ninety-five seasons"
}

test "before a plural, any other number is still an amount" {
  expect us("It's 1750 miles, and 1984 people came.")
    == "It's one thousand seven hundred fifty miles, and one thousand nine hundred eighty-four people came."
  expect classes(each("the 1,968 riots", "the 1499 riots", "the 2200 riots", "the 1500 miles"))
    == [:number]
  expect classes("the 1500 lbs") == [:measurement]
  expect classes("the 1500 USD") == [:money]
}
