import ./helpers { classes, us }

test "times" {
  expect us("3:45, 3:05, 3:00") == "three forty-five, three oh five, three o'clock"
  expect us("15:00 or 09:30:01") == "fifteen hundred or nine thirty and one second"
  expect us("7am, 3:00 PM, 3.30pm") == "seven A M, three P M, three thirty P M"
  expect us("9-5:30pm, 9:00–17:00") == "nine to five thirty P M, nine o'clock to seventeen hundred"
  expect us("At 5: go") == "At five: go"
}

test "the last period of p.m. stays if it ends the sentence" {
  expect us("at 5 p.m. sharp") == "at five P M sharp"
  expect us("at 5 p.m. EST") == "at five P M EST"
  expect us("at 5 p.m. We left") == "at five P M. We left"
}

expect classes(each("25:00", "24:01", "3:61", "13pm", "1:02:60")) == [:spelled]

test "telephone numbers" {
  expect us("555-0142") == "five five five, zero one four two"
  expect us(each("(212) 555-0142", "212.555.0142"))
    == "two one two, five five five, zero one four two"
  expect us("+44 20 7946 0958")
    == "plus four four, two zero, seven nine four six, zero nine five eight"
  expect classes("1-800-555-0142") == [:telephone]
  expect us("500-1000 (212)") == "five hundred to one thousand (two hundred twelve)"
}
