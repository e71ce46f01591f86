// Short dates whose day is a range, such as "12/24-26".

import ./helpers { classes, uk, us }

test "the day of a short date may be a range" {
  expect us("Closed on 12/24-26 and 1/1.")
    == "Closed on December twenty-fourth to twenty-sixth and January first."
  expect uk("Closed on 24-26/12.") == "Closed on the twenty-fourth to the twenty-sixth of December."
  expect us("Sat 5/4–5") == "Saturday May fourth to fifth"
  expect us("on 3/1 and 3/4-8") == "on March first and March fourth to eighth"
  expect uk("on 24-26/7") == "on the twenty-fourth to the twenty-sixth of July"
}

test "one impossible day has the whole range spelled" {
  expect us("on 4/29-31") == "on four slash two nine dash three one"
  expect uk("on 29-31/4") == "on two nine dash three one slash four"
  expect us("on 4/29-31-5/2") == "on four slash two nine dash three one-May second"
  expect classes(each("on 4/0-3", "on 13/1-3", "on 2/28-29 in 2023", "on 4/28-29 and 31"))
    == [:spelled]
  expect uk("on 28-29/2, 2023") == "on two eight dash two nine slash two, two zero two three"
}

test "a number that starts a date of its own doesn't end a range" {
  expect us("On 3/4-3/8") == "On March fourth to March eighth"
  expect us("on 3/4-5/6") == "on March fourth to May sixth"
  expect us("on 3/4-5-6-2024") == "on March fourth to May sixth, twenty twenty-four"
  expect us("on 4/28-31 May") == "on April twenty-eighth to the thirty-first of May"
}

test "what isn't a range of days keeps its reading" {
  expect us("It takes 3/4-8 hours.") == "It takes three quarters to eight hours."
  expect uk("on 1-1/2 acres") == "on one and a half acres"
  expect uk("on 2-3/4 cups") == "on two and three quarters cups"
  expect us("on 12/24 - 26") == "on December twenty-fourth - twenty-six"
  expect classes(each("on 1/2-3 cups", "on 3/4-4", "on 3/4-32", "on 4/29-31.5")) == [:fraction]
  expect classes(each("on 1/2-3 lb", "on 4/29-31kg")) == [:measurement]
  expect classes("on 3/4 and 1/2-3 cups") == [:date, :fraction]
}
