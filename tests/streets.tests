import ./helpers { classes, us }

test "a letter between a number and a street is a direction, and not a unit" {
  expect us("Meet me at 100 W. Main St. at noon.")
    == "Meet me at one hundred West Main Street at noon."
  expect us("350 W 42nd St., New York") == "three hundred fifty West forty-second Street, New York"
  expect us("12½ S.Oak Dr.") == "twelve and a half South Oak Drive."
  expect us("100 E Street Road") == "one hundred East Street Road"
}

test "a letter that's the street's name stays" {
  expect us("1600 L St. NW") == "sixteen hundred L Street NW"
  expect us("100 E St.") == "one hundred E Street."
  expect us("100 W Street, 100 L. St.") == "one hundred W Street, one hundred L. Street."
}

test "with no street after it, a letter is still a unit" {
  expect us("It draws 60 W. Ask Dr. Lee.") == "It draws sixty watts. Ask Doctor Lee."

  rest = each(
    ". Drive carefully",
    ". Test drive it",
    ". Stop. Main Street",
    " on Main Street",
    " One Two Three Four Road",
    "\n\nMain Street",
    " Main Streets",
  )
  expect classes("60 W{rest}") == [:measurement]
}

test "a letter is a direction only between a number and a street" {
  expect us("on W. Main St.") == "on W. Main Street."
  expect us("100 N. Smith came") == "one hundred N. Smith came"
  expect us("100 N.W. Main St.") == "one hundred N W Main Street."
}
