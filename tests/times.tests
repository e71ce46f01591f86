import aloud { Reader }
import ./helpers { classes, months, us, weekday_forms }

test "a time is said as its hour, its minutes and its half of the day" {
  expect us("3:45, 3:05, 3:00") == "three forty-five, three oh five, three o'clock"
  expect us("15:00 or 09:30:01") == "fifteen hundred or nine thirty and one second"
  expect us("9:30:45") == "nine thirty and forty-five seconds"
  expect us("7am, 3:00 PM, 3.30pm") == "seven A M, three P M, three thirty P M"
  expect us("9-5:30pm, 9:00–17:00") == "nine to five thirty P M, nine o'clock to seventeen hundred"
  expect us("At 5: go") == "At five: go"
}

test "the last period of p.m. stays if it ends the sentence" {
  expect us("at 5 p.m. sharp") == "at five P M sharp"
  expect us("at 5 p.m. EST") == "at five P M EST"
  expect us("at 5 p.m. We left") == "at five P M. We left"
}

test "the last period of a.m. or p.m. goes before the time's day or zone" {
  expect us("The vote is at 10 a.m. Tuesday, or 9 p.m. Eastern.")
    == "The vote is at ten A M Tuesday, or nine P M Eastern."
  expect us("It opens at 10 a.m. Jan. 5 in the hall.")
    == "It opens at ten A M January fifth in the hall."
}

test "the period after a time ends the sentence unless the time's day or zone follows" {
  expect us("We left at 5 p.m. April stayed.") == "We left at five P M. April stayed."
  expect us("We left at 5 pm. Tuesday was wet.") == "We left at five P M. Tuesday was wet."
  expect us("We left at 5:30. Tuesday was wet.") == "We left at five thirty. Tuesday was wet."
  expect us("at 5 p.m.\n\nTuesday") == "at five P M.\n\nTuesday"
  expect us("\"At 5 p.m.\" Tuesday came") == "\"At five P M.\" Tuesday came"
}

test "a time runs on into any weekday, date or zone, and stops before any other name" {
  reader = Reader.new(each(aloud.american, aloud.british))
  var sequels: List<Text> = ["Eastern", "Central time", "Mountain", "Pacific Time", "Mon-Fri"]
  var sentences: List<Text> = ["We left", "Western did", "Tuesday's vote", "Pacifica", "Jan left"]
  for (form, _) in weekday_forms { sequels.push(form) }
  for month in months {
    for rest in ["5", "5th, 2024", "the 5th", "5 and 6", "31", "2024"] {
      sequels.push("{month} {rest}")
    }

    sequels.push("{month[..3]} 5")
    for rest in ["stayed", "45", "20% off"] { sentences.push("{month} {rest}") }
  }

  for time in ["10 a.m.", "9:30 P.M.", "5p.m.", "9-5 p.m.", "9 a.m.–5 p.m."] {
    words = reader.read(time).text.trim_suffix(".")
    for gap in [" ", "\n"] {
      for next in sequels + sentences {
        period = if sequels.has(next) { "" } else { "." }
        expect reader.read("{time}{gap}{next}").text
          == "{words}{period}{gap}{reader.read(next).text}"
      }
    }
  }
}

// A time looks ahead for a date, and a run of days looks ahead for a time. If either followed the
// other down the text, this would take far longer than a test may.
test "a long chain of times and dates is read in one pass" {
  expect us("June 5 and 6 a.m. ".repeat(10_000) + "Tuesday")
    == "June fifth and six A M ".repeat(10_000) + "Tuesday"
}

expect classes(each("25:00", "24:01", "3:61", "13pm", "1:02:60")) == [:spelled]

test "seconds past the hour don't run into the hour's hundred" {
  expect us("15:00:05") == "fifteen hundred hours and five seconds"
  expect us("0:00:01") == "zero hundred hours and one second"
}

expect classes("24:00:30") == [:spelled]
