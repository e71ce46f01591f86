// What counts as the year of a date with a named month.

import aloud { Reader }
import ./helpers { classes, us }

test "the hour of a time isn't the year of the date before it" {
  expect us("Feb 29, 10 a.m.") == "February twenty-ninth, ten A M."
  expect us("June 5, 10 a.m.-2 p.m.") == "June fifth, ten A M to two P M."
}

test "any time or amount after a date is read as it is alone, and so is the date" {
  reader = Reader.new(each(aloud.american, aloud.british))
  sequels = [
    "_ a.m.", "_ A.M.", "_ p.m.", "_am", "_:30", "_.30 am", "_ a.m.-2 p.m.", "_-1 p.m.",
    "_ to 1 p.m.", "_ or 1 pm", "_ - 1:30", "_%", "_ %", "_ °C", "_°", "_ €", "_¢", "_ in. long",
    "_ 1/2 lb", "_½ lb", "_-20 kg", "_-mi runs", "_ kg",
  ]

  for date in ["Feb 29", "February 29th", "29 Feb", "June 5", "5th of June", "June 31"] {
    for link in [", ", " ", ",\n"] {
      for sequel in sequels {
        for number in ["10", "11", "12"] {
          next = sequel.replace("_", number)
          expect reader.read("{date}{link}{next}").text
            == "{reader.read(date).text}{link}{reader.read(next).text}"
        }
      }
    }
  }
}

test "two digits after a date are its year if they start no time, amount or count" {
  after = each("", ".", " at 5 pm", " 10:30", " to 5 pm", " in town", " $5 entry", " | News")
  expect us("29 Feb 24{after}") == "the twenty-ninth of February, twenty-four{us(after)}"
  expect us("29 Feb 23{after}") == "two nine Feb two three{us(after)}"
}

expect classes("Feb 29 '11 to 1 pm") == [:spelled, :time]
