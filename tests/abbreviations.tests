import ./helpers { classes, us }

test "the neighbors tell a saint from a street" {
  expect us("St. Paul is on Elm St. now") == "Saint Paul is on Elm Street now"
  expect us("Visit St. Louis") == "Visit Saint Louis"
  expect us("on Mount St. Helens") == "on Mount Saint Helens"
  expect us("12 St. James St., London") == "twelve Saint James Street, London"
  expect us("at 42nd St. Traffic stopped") == "at forty-second Street. Traffic stopped"
  expect us("St John's Rd") == "Saint John's Road"
}

test "the neighbors tell a doctor from a drive" {
  expect us("Dr. Lee lives at 9 Oak Dr.") == "Doctor Lee lives at nine Oak Drive."
  expect us("On Monday Dr. A. Lee called") == "On Monday Doctor A. Lee called"
  expect us("ask the Dr. first") == "ask the Doctor first"
}

test "a period stays only if it ends the sentence" {
  expect us("on Elm St. Paul left") == "on Elm Street. Paul left"
  expect us("Oak Dr. He left") == "Oak Drive. He left"
  expect us("cats etc. and dogs, etc.") == "cats et cetera and dogs, et cetera."
  expect us("a city, e.g. Paris") == "a city, for example Paris"
}

test "a form such as No. is an abbreviation only before a number" {
  expect us("No. 5, No.6, pp. 7-9") == "Number five, Number six, pages seven to nine"
  expect us("No. I ate a fig. 3 left") == "No. I ate a fig. three left"
}

test "initials are read as their letters" {
  expect us("the U.S. Army in the U.K.") == "the U S Army in the U K."
  expect us("in the U.S. It grew") == "in the U S. It grew"
  expect classes(each("a.b.com", "etc.txt")) == [:spelled]
}

expect us("Approx. 5 w/ milk, w/o tea, 24/7")
  == "Approximately five with milk, without tea, twenty-four seven"

expect us("Dr.Smith vs. Jones") == "Doctor Smith versus Jones"
