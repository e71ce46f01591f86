// Weekdays and months that have no day of the month beside them.

import ./helpers { classes, us }

test "weekdays in a run are said in full" {
  expect us("Open Mon-Fri") == "Open Monday to Friday"
  expect us("Classes meet Mon., Wed., Fri.") == "Classes meet Monday, Wednesday, Friday."
  expect us("Monday – Thurs. and Sat&Sun") == "Monday to Thursday and Saturday and Sunday"
  expect us("Mon-Fri, May 4") == "Monday to Friday, May fourth"
  expect us("Open Mon. Through Fri.") == "Open Monday Through Friday."
}

test "a short weekday before a time is said in full" {
  expect us("Open Mon-Fri 9am-5pm, Sat 9am-1pm.")
    == "Open Monday to Friday nine A M to five P M, Saturday nine A M to one P M."
  expect us("Sat. 9:30, Sun., 10 a.m., Wed: 9-5pm")
    == "Saturday nine thirty, Sunday, ten A M, Wednesday: nine to five P M"
}

test "months with a dash between them are said in full" {
  expect us("Sales for Jan.-Mar. 2024 rose.")
    == "Sales for January to March twenty twenty-four rose."
  expect us("May-June, Oct - Dec") == "May to June, October to December"
  expect us("5 Jan.-Mar") == "the fifth of January to March"
  expect us("Jan-Feb 30") == "January to Feb three zero"
}

test "the last short form keeps a period that may end the sentence" {
  expect us("Open Mon.-Fri. Call us") == "Open Monday to Friday. Call us"
  expect us("Shut Jan.-Mar. We rest") == "Shut January to March. We rest"
  expect us("Shut Jan.-Mar. only") == "Shut January to March only"
}

test "anywhere else, a weekday or a month is an ordinary word" {
  text = each(
    "Jan and April sat in the Sun.",
    "Jan to Mar, or Jan, Feb and May",
    "Monday and Tuesday",
    "We lay in the Sun. And Monday came.",
    "Sun-Times, Sat-nav, Jan-Erik, Mar-a-Lago",
    "Mon-fri, sat-Sun, Jan-mar, may-June, Sun-Jan",
    "- Sat\n- Sun\n- Jan\n- Mar",
    "Sat\n\n-Sun",
  )

  expect us(text) == text and classes(text).is_empty()
}

expect us("Sun 9 miles off") == "Sun nine miles off"
expect us("a_Sat, Sun") == "A underscore S A T, Sun"
expect us("Sun-Sat9") == "Sun-S A T nine"
