// Months and ordinals that a listener would put together, though they aren't written as a date.

import aloud { Reader }
import ./helpers { exists, months, ordinals, roman, us, with_suffix }

test "an impossible ordinal beside a month is spelled" {
  expect us("June, 31st") == "June, three one S T"
  expect us("the 31st, June") == "the three one S T, June"
  expect us("Feb (29th), 2023") == "Feb (two nine T H), twenty twenty-three"
  expect us("February: 29th in 2023") == "February: two nine T H in twenty twenty-three"
  expect us("May, 32nd.") == "May, three two N D."
  expect us("June, 31st July 2nd") == "June, three one S T July second"
  expect us("5 June, 31st") == "the fifth of June, three one S T"
}

test "an ordinal that's plainly no day of that month is left alone" {
  expect us("In June, 31st Street closed") == "In June, thirty-first Street closed"
  expect us("In June, the 31st anniversary") == "In June, the thirty-first anniversary"
  expect us("In June, 50th birthdays") == "In June, fiftieth birthdays"
  expect us("It was June. 31st was Ann") == "It was June. thirty-first was Ann"
  expect us("She came 31st, June 5") == "She came thirty-first, June fifth"
  expect us("May 31st, June was hot") == "May thirty-first, June was hot"
  expect us("March the 30th, February was cold") == "March the thirtieth, February was cold"
  expect us("June, 31st July") == "June, the thirty-first of July"
  expect us("the 31st may go") == "the thirty-first may go"
}

test "an ordinal beside a month is heard exactly when it's a day of that month" {
  reader = Reader.new()
  form = each(
    "M, D",
    "M,D",
    "M: D",
    "M (D)",
    "M - D",
    "M–D",
    "M—D",
    "M -- D",
    "M / D",
    "M, the D",
    "M, 20th and D",
    "M, 20th-D",
    "D, M",
    "D - M",
    "D—M",
    "20th and D, M",
  )

  for month, name in months {
    for day in 28..=31 {
      ordinal = ordinals[day - 1]
      for short in [name, name[..3]] {
        date = form.replace("D", with_suffix(day)).replace("M", short)
        for (ending, year) in [("", 2024), (" we left", 2024), (", 2023", 2023), (" 2024", 2024)] {
          spoken = reader.read("on {date}{ending}").text
          expect spoken.contains(ordinal) == exists(year, month + 1, day)
        }
      }
    }
  }
}

test "a day between two months goes with the one after it" {
  expect us("5th May-30th June") == "the fifth of May to the thirtieth of June"
  expect us("31st of June-2nd of July") == "three one S T of June-the second of July"
}

test "a day that's read with one month is spelled if the month after it has no such day" {
  expect us("May 5-31st June") == "May five dash three one S T June"
  expect us("May 31 June 5") == "May thirty-first June fifth"
}

test "no neighbor lets an impossible day be heard" {
  reader = Reader.new(each(aloud.american, aloud.british))
  (month, day, year, ordinal) = each(
    ("June", "31st", "", "thirty-first"),
    ("Sept.", "31st", "", "thirty-first"),
    ("Feb", "29th", ", 2023", "twenty-ninth"),
  )

  forms = [
    "M D", "M, D", "M - D", "M/D", "M the D", "M, the D", "M 27th-D", "M 27 or D", "D M", "D of M",
    "D day of M", "27th and D of M",
  ]

  befores = [
    "", "In ", "the ", "Sat. ", "(", "10 a.m. ", "May 5 to ", "May 5-", "May 5th, ", "5 May-",
    "5th of May - ", "Room 12 ", "on 3/4 and ", "on 3/4-", "Jan-", "$5 ", "1st ",
  ]

  afters = [
    "", ".", " at noon", ", 10 a.m.", " 10:30", " - 2nd July", "-July 2nd", " to July 2",
    ", 2nd July", " and 1st July", ", 5 kg", ", 5th Avenue", " Tuesday",
  ]

  for form in forms {
    date = form.replace("D", day).replace("M", month) + year
    for before in befores {
      for after in afters {
        expect not reader.read("{before}{date}{after}").text.contains(ordinal)
      }
    }
  }
}

// If each ordinal searched the rest of the text, this would take far longer than a test may.
test "a long chain of months and ordinals is read in one pass" {
  expect us("June, 30th and 29th; ".repeat(10_000))
    == "June, thirtieth and twenty-ninth; ".repeat(10_000)
  expect us("June, " + "30th and ".repeat(10_000)) == "June, " + "thirtieth and ".repeat(10_000)
}

test "a few more words don't hide that an ordinal is a month's" {
  expect us("the 31st in June") == "the three one S T in June"
  expect us("the 31st of next June") == "the three one S T of next June"
  expect us("June\t31st") == "June\tthree one S T"
  expect us("June 30th till 31st") == "June three zero T H till three one S T"
  expect us("from 28 February to the 30th") == "from two eight February to the three zero T H"
  expect us("April 30th and the 31st of that year")
    == "April three zero T H and the three one S T of that year"
}

fn expect_heard_if_real(form: Str) {
  reader = Reader.new()
  for month, name in months {
    for day in 29..=31 {
      ordinal = ordinals[day - 1]
      text = form.replace("#", with_suffix(day)).replace("_", name)
      expect reader.read(text).text.contains(ordinal)
        == exists(if form.contains("2023") { 2023 } else { 2024 }, month + 1, day)
    }
  }
}

test "an ordinal that's said to be in a month is heard exactly when it's a day of it" {
  link = each("in", "day in", "of this", "of next", "of last", "of every", "of the month of")
  expect_heard_if_real("on the # {link} _{each("", " we left", ", 2023")}")
}

test "an ordinal that a tab parts from its month is heard exactly when it's a day of it" {
  expect_heard_if_real(each("_\t#", "#\t_", "_,\t#", "# of\t_", "_\t#\t2023"))
}

test "an ordinal that's joined to a date in any form is heard exactly when it's a day of its month" {
  date = each("_ 20th", "_ 20", "20 _", "the 20th of _", "_ 20th, 2023", "20 _ 2023", "2023 _ 20")
  link = each(" to ", " to the ", " and the ", " or ", " till ", " thru the ", " - ", "—", " -- ")
  expect_heard_if_real("{date}{link}#{each("", " at noon", " of that year", " of this month")}")
}

test "an ordinal that's a rank, or another month's, is left alone" {
  expect us("She came 31st in June") == "She came thirty-first in June"
  expect us("the 50th in June") == "the fiftieth in June"
  expect us("June\n\n31st") == "June\n\nthirty-first"
  expect us("30 April and 31 were hurt") == "the thirtieth of April and thirty-one were hurt"
  expect us("April 30th and the 31st of next month").contains("thirty-first")
  expect us("30 April and the 31st in May") == "the thirtieth of April and the thirty-first in May"
  expect us("the 31st of the June meetings") == "the thirty-first of the June meetings"
  expect us("28th Feb and 30th or 31st March").starts_with("the twenty-eighth of February and")
}

test "a day before a month in digits is spelled if it doesn't exist" {
  expect us("the 31st of 6/2024") == "the three one S T of June twenty twenty-four"
  expect us("the 29th of 2/2023") == "the two nine T H of February twenty twenty-three"
  expect us("the 29th of 2/2024") == "the twenty-ninth of February twenty twenty-four"
}

// Each has a "_" for the month and its year. The day is "#" in digits, "%" as an ordinal, or "@" in
// Roman.
const forms_with_numeric_month: List<Text> = (
  "the % of _|% OF _|the % day of _|the % in _|the % of the month of _|%, _|% _|20th and % of _|"
    + "20th-% of _|May 5-% of _|May 5 and % of _|May, % of _|# of _|20-# of _|20 to # of _|"
    + "Louis @ of _|Chapter @ of _"
).split('|').map(form => copy form)

test "a day before a month in digits is spelled exactly when that month has no such day" {
  reader = Reader.new(each(aloud.american, aloud.british))
  form = each(forms_with_numeric_month)
  for month in 1..=12 {
    for day in 28..=31 {
      for year in [2000, 2023, 2024] {
        frame = form.replace("%", with_suffix(day)).replace("#", "{day}").replace("@", roman(day))
        for digits in ["{month}", month.zero_pad(2)] {
          text = frame.replace("_", "{digits}/{year}")
          if digits == "1" and year == 2000 { continue }  // "1/2000" is a fraction.

          speech = reader.read(text)
          is_spelled = speech.phrases.any(phrase => phrase.kind is :spelled)
          expect (text, is_spelled) == (text, not exists(year, month, day))
          expect speech.text.ends_with(reader.read("{months[month - 1]} {year}").text)
        }
      }
    }
  }
}

test "a number that's no day of a month in digits is left alone" {
  expect us("She came 31st in 6/2024") == "She came thirty-first in June twenty twenty-four"
  expect us("issue 45 of 6/2024") == "issue forty-five of June twenty twenty-four"
  expect us("ranked 45th (6/2024)") == "ranked forty-fifth (June twenty twenty-four)"
  expect us("Gate 31, 6/2024") == "Gate thirty-one, June twenty twenty-four"
  expect us("the 31st of 6/3000") == "the thirty-first of six over three thousand"
}

expect us("the 32nd of 6/2024") == "the three two N D of June twenty twenty-four"

test "a day that's joined to a date with its month in digits is checked too" {
  expect us("the 30th of 6/2024 and the 31st")
    == "the three zero T H of six slash two zero two four and the three one S T"
  expect us("the 30th of 7/2024 and the 31st")
    == "the thirtieth of July twenty twenty-four and the thirty-first"
}

test "a loose date's year is still said where the day at fault comes before it" {
  expect us("June, 20th and 31st, 2024")
    == "June, two zero T H and three one S T, twenty twenty-four"
}
