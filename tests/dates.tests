import ./helpers { classes, uk, us }

test "the region says which field is the month" {
  expect us("3/4/2024") == "March fourth, twenty twenty-four"
  expect uk("3/4/2024") == "the third of April, twenty twenty-four"
  expect uk("the 03.04.2024 vote") == "the third of April, twenty twenty-four vote"
  expect us("12-25-1999, 1/2/05")
    == "December twenty-fifth, nineteen ninety-nine, January second, oh five"
  expect us("2024-03-04") == "March fourth, twenty twenty-four"
  expect uk("2024/03/04") == "the fourth of March, twenty twenty-four"
}

test "the neighbors tell a date from a fraction" {
  expect us("Meet on 3/4.") == "Meet on March fourth."
  expect us("Add 3/4 of it") == "Add three quarters of it"
  expect classes(each("Monday, 3/4", "Date: 3/4", "03/04", "3/04", "by 6/15", "due 1/2")) == [:date]
  expect classes(each("on 3/4 of them", "cut by 1/2", "3/4", "by 120/80")) == [:fraction]
}

test "an impossible date is spelled" {
  expect us("2/30/2024") == "two slash three zero slash two zero two four"
  expect us("on 2/30") == "on two slash three zero"
  expect classes(each("2/29/2023", "2/29/23", "1900-02-29", "13/4/2024", "4/0/2024", "0000-01-01"))
    == [:spelled]
  expect classes(each("2/29/2024", "2/29/00", "2000-02-29", "on 2/29")) == [:date]
}

expect classes(each("1.2.10", "3/4-2024", "3/4/2024/5", "3/4/202")) == [:spelled]
expect us("5 1/2/2024") == "five January second, twenty twenty-four"
