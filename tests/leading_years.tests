// Four digits before a named month and its day, which may be the year or some other number.

import aloud { Reader }
import ./helpers { exists, us, us_with }

test "a number before a date doesn't let an impossible day be heard" {
  expect us("Invoice 4416 Feb 29, 2023")
    == "Invoice four thousand four hundred sixteen Feb two nine, two zero two three"
}

test "a number that's no year of the date stays in its place" {
  expect us("Invoice 4417 Feb 29, 2024")
    == "Invoice four thousand four hundred seventeen February twenty-ninth, twenty twenty-four"
  expect us("Flight 1549 January 15, 2009")
    == "Flight fifteen forty-nine January fifteenth, two thousand nine"
  expect us("Room 1204 June 5") == "Room one thousand two hundred four June fifth"
}

expect us("2024 June 5") == "June fifth, twenty twenty-four"

test "whatever number comes before a date with a year, each is read as it is alone" {
  reader = Reader.new()
  date = each("Feb 29, 2023", "Feb 29th 2024", "June 5-7, '09", "June 31, 2024", "Feb 29 of 2023")
  alone = reader.read(date).text

  // A number of one or two digits may be the month's day.
  for n in 100..=10_000 {
    number = reader.read("Invoice {n}").text
    expect reader.read("Invoice {n} {date}").text == "{number} {alone}"
  }
}

test "before a date with no year, a number is the year exactly when it's 1500 to 2199" {
  reader = Reader.new()
  lead = each("", "Room ")
  (date, month, day, link) =
    each(("June 5", 6, 5, " "), ("Feb 29", 2, 29, " "), ("Feb-29", 2, 29, "-"))
  for n in 1000..=9999 {
    spoken = reader.read("{lead}{n}{link}{date}").text
    if n < 1500 or n > 2199 {
      expect spoken == reader.read("{lead}{n}").text + link + reader.read(date).text
    } else if exists(n, month, day) {
      expect spoken == reader.read("{lead}{date.replace("-", " ")}, {n}").text
    } else {
      expect not spoken.contains("twenty-ninth")
    }
  }
}

test "no number before February 29 frees it from a year after it that has no such day" {
  reader = Reader.new(each(aloud.american, aloud.british))
  afters = [
    ", 2023",
    " 2023",
    ", '23",
    " 23",
    " in 2023",
    " of 2023",
    " (2023)",
    " - 2023",
    ": 2023",
    "\t2023",
    " 10:30 2023",
    " to March 1, 2023",
    " and March 1 and 2, 2023",
    ", 2023 Mar 5, 2023",
  ]

  for n in [1204, 1600, 2000, 2024, 2196, 2400, 4416] {
    for link in [" ", "-", "/", "."] {
      for after in afters {
        // Alone, "Feb-29 23" has no year either.
        if not reader.read("Feb{link}29{after}").text.contains("twenty-ninth") {
          text = "Invoice {n}{link}Feb{link}29{after}"
          expect (text, reader.read(text).text.contains("twenty-ninth")) == (text, false)
        }
      }
    }
  }
}

test "February 29 isn't heard straight after a number that's said as a year with no such day" {
  reader = Reader.new()
  lead = each("In", "in the year", "Since", "until", "AD", "circa")
  for n in 1000..2200 {
    expect reader.read("{lead} {n} Feb 29").text.contains("twenty-ninth") == exists(n, 2, 29)
  }
}

test "dates whose year comes first each keep it, in a list or a range" {
  reader = Reader.new()
  link = each(", ", "\n", " ", " - ", " and ", "; ")
  dates = ["2024 Feb 29", "2023 Feb 29", "2025 June 5", "2024-Mar-03"]
  for first in dates {
    for second in dates {
      (a, b) = (reader.read(first), reader.read(second))
      joins = link == " - " and [a, b].all(speech => speech.phrases[0].kind is :date)
      said = if joins { " to " } else { link }
      expect reader.read("{first}{link}{second}").text == "{a.text}{said}{b.text}"
    }
  }
}

test "dates whose year comes first each keep it in a long list, unless that ends in a year" {
  expect us("2024 June 5\n".repeat(10_000)) == "June fifth, twenty twenty-four\n".repeat(10_000)
  expect us("Order 1549 Jan 15, 2009 Jan 20, 2009")
    == "Order fifteen forty-nine January fifteenth, two thousand nine January twentieth, "
      + "two thousand nine"
}

test "a year in brackets after February 29 is its year, and the number before it isn't" {
  expect us("2023 Feb 29 (2024)")
    == "twenty twenty-three February twenty-ninth (twenty twenty-four)"
  expect us("2024 Feb 29 (2023)") == "twenty twenty-four Feb two nine (two zero two three)"
}

test "a time or an amount after the date is no year" {
  after =
    each(" 10:30", ", 10 a.m.", ", 12 people", " (1600 people)", " - 2025", " to July 7, 2025")
  expect us("2024 June 5{after}") == "June fifth, twenty twenty-four{us(after)}"
  expect us("2024-Jun-05{after}") == "June fifth, twenty twenty-four{us(after)}"
}

test "a numeric or a hinted date may start with any year" {
  expect us("1066-10-14") == "October fourteenth, ten sixty-six"
  expect us_with("«1066 October 14»", [:date(none)]) == "October fourteenth, ten sixty-six"
}

test "a number that's no year leaves February 29 a date after any space, and with a hint" {
  for space in [" ", "  ", "\u{a0}", "\n"] {
    expect us("4417{space}Feb 29") == "{us("4417")}{space}February twenty-ninth"
  }

  expect us_with("4417 «Feb 29»", [:date(none)]) == "{us("4417")} February twenty-ninth"
  expect us_with("«1203» Feb 29", [:year]) == "twelve oh three Feb two nine"
  expect us_with("Invoice 2024 Feb 29, «2023»", [:year]).contains("Feb two nine")
  expect us_with("Invoice «4416» Feb 29, 2023", [:characters]).contains("Feb two nine")
}
