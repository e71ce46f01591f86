// Months and ordinals that a listener would put together, though they aren't written as a date.

import aloud { Reader }
import ./helpers { exists, months, ordinals, us }

test "an impossible ordinal beside a month is spelled" {
  expect us("June, 31st") == "June, three one S T"
  expect us("the 31st, June") == "the three one S T, June"
  expect us("Feb (29th), 2023") == "Feb (two nine T H), twenty twenty-three"
  expect us("February: 29th in 2023") == "February: two nine T H in twenty twenty-three"
  expect us("May, 32nd.") == "May, three two N D."
  expect us("5 June, 31st") == "the fifth of June, three one S T"
}

test "an ordinal that's plainly no day of that month is left alone" {
  expect us("In June, 31st Street closed") == "In June, thirty-first Street closed"
  expect us("In June, the 31st anniversary") == "In June, the thirty-first anniversary"
  expect us("In June, 50th birthdays") == "In June, fiftieth birthdays"
  expect us("It was June. 31st was Ann") == "It was June. thirty-first was Ann"
  expect us("She came 31st, June 5") == "She came thirty-first, June fifth"
  expect us("May 31st, June was hot") == "May thirty-first, June was hot"
  expect us("June, 31st July") == "June, the thirty-first of July"
  expect us("the 31st may go") == "the thirty-first may go"
}

test "an ordinal beside a month is heard exactly when it's a day of that month" {
  reader = Reader.new()
  form = each(
    "M, D",
    "M,D",
    "M: D",
    "M (D)",
    "M - D",
    "M–D",
    "M—D",
    "M -- D",
    "M / D",
    "M, the D",
    "M, 20th and D",
    "M, 20th-D",
    "D, M",
    "D - M",
    "D—M",
    "20th and D, M",
  )

  for month, name in months {
    for day in 28..=31 {
      ordinal = ordinals[day - 1]
      for short in [name, name[..3]] {
        date = form.replace("D", "{day}{ordinal.last_bytes(2)}").replace("M", short)
        for (ending, year) in [("", 2024), (" we left", 2024), (", 2023", 2023), (" 2024", 2024)] {
          spoken = reader.read("on {date}{ending}").text
          expect spoken.contains(ordinal) == exists(year, month + 1, day)
        }
      }
    }
  }
}
