import ./helpers { classes, us }

test "times" {
  expect us("3:45, 3:05, 3:00") == "three forty-five, three oh five, three o'clock"
  expect us("15:00 or 09:30:01") == "fifteen hundred or nine thirty and one second"
  expect us("7am, 3:00 PM, 3.30pm") == "seven A M, three P M, three thirty P M"
  expect us("9-5:30pm, 9:00–17:00") == "nine to five thirty P M, nine o'clock to seventeen hundred"
  expect us("At 5: go") == "At five: go"
}

test "the last period of p.m. stays if it ends the sentence" {
  expect us("at 5 p.m. sharp") == "at five P M sharp"
  expect us("at 5 p.m. EST") == "at five P M EST"
  expect us("at 5 p.m. We left") == "at five P M. We left"
}

test "the last period of a.m. or p.m. goes before the time's day or zone" {
  expect us("The vote is at 10 a.m. Tuesday, or 9 p.m. Eastern.")
    == "The vote is at ten A M Tuesday, or nine P M Eastern."
  expect us("It opens at 10 a.m. Jan. 5 in the hall.")
    == "It opens at ten A M January fifth in the hall."
}

test "any other period after a time still ends the sentence" {
  expect us("We left at 5 p.m. April stayed.") == "We left at five P M. April stayed."
  expect us("We left at 5 pm. Tuesday was wet.") == "We left at five P M. Tuesday was wet."
  expect us("We left at 5:30. Tuesday was wet.") == "We left at five thirty. Tuesday was wet."
  expect us("at 5 p.m.\n\nTuesday") == "at five P M.\n\nTuesday"
  expect us("\"At 5 p.m.\" Tuesday came") == "\"At five P M.\" Tuesday came"
}

expect classes(each("25:00", "24:01", "3:61", "13pm", "1:02:60")) == [:spelled]

test "telephone numbers" {
  expect us("555-0142") == "five five five, zero one four two"
  expect us(each("(212) 555-0142", "212.555.0142"))
    == "two one two, five five five, zero one four two"
  expect us("+44 20 7946 0958")
    == "plus four four, two zero, seven nine four six, zero nine five eight"
  expect classes("1-800-555-0142") == [:telephone]
  expect us("500-1000 (212)") == "five hundred to one thousand (two hundred twelve)"
}
