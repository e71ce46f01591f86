// Two days with a slash between them, beside a named month.

import ./helpers { us }

test "two days with a slash between them are a range" {
  expect us("the night of June 5/6, 1944")
    == "the night of June fifth to sixth, nineteen forty-four"
  expect us("the night of 5/6 June 1944")
    == "the night of the fifth to the sixth of June, nineteen forty-four"
}

test "one impossible day has both spelled" {
  expect us("June 30/31") == "June three zero slash three one"
  expect us("June 29th / 31st") == "June two nine T H / three one S T"
}

expect us("In June 2/3 of voters left.") == "In June two thirds of voters left."
