// February 29 with a year that's near it, but isn't written as part of the date.

import ./helpers { us }

test "February 29 is spelled if a listener would put it in a year that has none" {
  expect us("FEBRUARY 29TH IN 2023") == "FEBRUARY two nine T H IN two zero two three"
  expect us("In 2023, February 29th") == "In twenty twenty-three, February two nine T H"
  expect us("Feb 29 - 2023") == "Feb two nine - twenty twenty-three"
  expect us("Wed Feb 29 10:00:00 UTC 2023")
    == "Wednesday Feb two nine ten o'clock UTC twenty twenty-three"
  expect us("on 2/29 and 3/1, 2023") == "on two slash two nine and March first, twenty twenty-three"
}

test "a year that belongs to something else leaves it a date" {
  text = each(
    "Since 2023, Feb 29 is a holiday",
    "from Dec 5, 2023 - Feb 29",
    "It was Feb 29. 2023 was dull",
    "Feb 29\n\n2023",
    "Feb 29 - 1500 people came",
    "Feb 29: 1999 kg",
    "Feb 29, March 1 and Jan 2, 2025",
    "On Feb 29, March 1, 2025 was chosen",
  )

  expect us(text).contains("February twenty-ninth")
}
