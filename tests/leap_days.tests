// February 29 with a year that's near it, but isn't written as part of the date.

import aloud { Reader }
import ./helpers { exists, us }

test "February 29 is spelled if a listener would put it in a year that has none" {
  expect us("FEBRUARY 29TH IN 2023") == "FEBRUARY two nine T H IN two zero two three"
  expect us("In 2023, February 29th") == "In twenty twenty-three, February two nine T H"
  expect us("Feb 29 - 2023") == "Feb two nine - twenty twenty-three"
  expect us("Wed Feb 29 10:00:00 UTC 2023")
    == "Wednesday Feb two nine ten o'clock UTC twenty twenty-three"
  expect us("on 2/29 and 3/1, 2023") == "on two slash two nine and March first, twenty twenty-three"
}

test "a year that belongs to something else leaves February 29 a date" {
  text = each(
    "Since 2023, Feb 29 is a holiday",
    "from Dec 5, 2023 - Feb 29",
    "It was Feb 29. 2023 was dull",
    "Feb 29\n\n2023",
    "Feb 29 - 1500 people came",
    "Feb 29: 1999 kg",
    "Feb 29, March 1 and Jan 2, 2025",
    "On Feb 29, March 1, 2025 was chosen",
  )

  expect us(text).contains("February twenty-ninth")
}

// Each has a "_" for the date and a "#" for the year.
const frames: List<Text> = (
  "_ in #|_, in #|_ of #|_ of the year #|_, AD #|_ , #|_ ,#|_: #|_ - #|_ – #|_—#|_ (#)|_ [#]|_\t#|"
    + "_,\t#|_ 10:30 #|_ at 5 pm, #|_ 10:00:00 UTC #|_, 9 a.m., in #|_ to March 1 in #|"
    + "_ - 1 March (#)|_ and March 1 and March 2, #|_, March 1 and April 2, #|In #, _|In #, on _|"
    + "in # on Friday, _|In the year #, _|#: _|News\n# - _|It ended. #, _"
).split('|').map(frame => copy frame)

test "wherever its year stands, February 29 is heard exactly when that's a leap year" {
  reader = Reader.new()
  date = each("Feb 29", "February 29th", "29 Feb", "the 29th of February", "Feb 28-29", "02/29")
  for frame in frames {
    for year in [1900, 2000, 2023, 2024] {
      text = frame.replace("#", "{year}").replace("_", date)
      for cased in [copy text, text.replace(" in ", " IN ").replace(" of ", " Of ")] {
        expect reader.read(cased).text.contains("twenty-ninth") == exists(year, 2, 29)
      }
    }
  }
}

// If each date searched the rest of the text, this would take far longer than a test may.
test "a long chain of leap days is read in one pass" {
  expect us("Feb 29 and March 1, ".repeat(10_000))
    == "February twenty-ninth and March first, ".repeat(10_000)
}
