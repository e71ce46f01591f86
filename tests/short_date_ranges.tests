// Short dates whose day is a range, such as "12/24-26".

import aloud { Reader }
import ./helpers { classes, exists, short_date, short_date_words, spelled, uk, us }

test "the day of a short date may be a range" {
  expect us("Closed on 12/24-26 and 1/1.")
    == "Closed on December twenty-fourth to twenty-sixth and January first."
  expect uk("Closed on 24-26/12.") == "Closed on the twenty-fourth to the twenty-sixth of December."
  expect us("Sat 5/4–5") == "Saturday May fourth to fifth"
  expect us("on 3/1 and 3/4-8") == "on March first and March fourth to eighth"
  expect us("on 3/4-5 and 6 June") == "on March fourth to fifth and the sixth of June"
  expect uk("on 24-26/7") == "on the twenty-fourth to the twenty-sixth of July"
}

test "one impossible day has the whole range spelled" {
  expect us("on 4/29-31") == "on four slash two nine dash three one"
  expect uk("on 29-31/4") == "on two nine dash three one slash four"
  expect us("on 4/29-31-5/2") == "on four slash two nine dash three one-May second"
  expect classes(each("on 4/0-3", "on 13/1-3", "on 2/28-29 in 2023", "on 4/28-29 and 31"))
    == [:spelled]
  expect uk("on 28-29/2, 2023") == "on two eight dash two nine slash two, two zero two three"
}

test "with a year, a range needs no word before it" {
  expect us("Closed 12/24-26/2024.")
    == "Closed December twenty-fourth to twenty-sixth, twenty twenty-four."
  expect uk("Closed 24-26/12/2024.")
    == "Closed the twenty-fourth to the twenty-sixth of December, twenty twenty-four."
  expect us("2/28-29/2023") == "two slash two eight dash two nine slash two zero two three"
}

test "a number that starts a date of its own doesn't end a range" {
  expect us("On 3/4-3/8") == "On March fourth to March eighth"
  expect us("on 3/4-5/6") == "on March fourth to May sixth"
  expect us("on 3/4-5-6-2024") == "on March fourth to May sixth, twenty twenty-four"
  expect us("on 4/28-31 May") == "on April twenty-eighth to the thirty-first of May"
}

test "what isn't a range of days keeps its reading" {
  expect us("It takes 3/4-8 hours.") == "It takes three quarters to eight hours."
  expect uk("on 1-1/2 acres") == "on one and a half acres"
  expect uk("on 2-3/4 cups") == "on two and three quarters cups"
  expect us("on 12/24 - 26") == "on December twenty-fourth - twenty-six"
  expect classes(each("on 1/2-3 cups", "on 3/4-4", "on 3/4-32", "on 4/29-31.5")) == [:fraction]
  expect classes(each("on 1/2-3 lb", "on 4/29-31kg")) == [:measurement]
  expect classes("on 3/4-08 lb") == [:spelled]
  expect classes("on 3/4 and 1/2-3 cups") == [:date, :fraction]
}

test "every range is said as dates if both its days exist, and is spelled if either doesn't" {
  region = each(aloud.american, aloud.british)
  reader = Reader.new(region)
  for month in 0..=13 {
    for last in 1..=31 {
      for first in 0..last {
        written = short_date(region, month, [first, last])
        is_real = exists(2024, month, first) and exists(2024, month, last)
        words = if is_real {
          short_date_words(region, month, [first, last])
        } else {
          spelled(written)
        }

        expect reader.read("on {written}.").text == "on {words}."
      }
    }
  }
}

fn date_count(reader: Reader, text: Str) -> Int {
  reader.read(text).phrases.count(phrase => phrase.kind is :date)
}

test "a range is a date exactly where its first day alone would be" {
  region = each(aloud.american, aloud.british)
  reader = Reader.new(region)
  for before in ["", "on ", "Date: ", "Mon, ", "by ", "from ", "add ", "(", "on 1/1 and "] {
    for after in ["", ".", " we close", " of it", " cups", " lb", "kg", "%", " and 5/6"] {
      for (month, first, last) in [
        ("3", "4", "8"),
        ("4", "3", "8"),
        ("12", "25", "26"),
        ("03", "4", "8"),
        ("3", "04", "08"),
        ("3", "4", "08"),
      ] {
        (alone, range) = match region.date_order {
          :month_first => ("{month}/{first}", "{month}/{first}-{last}")
          :day_first => ("{first}/{month}", "{first}–{last}/{month}")
        }

        expect date_count(reader, "{before}{range}{after}")
          == date_count(reader, "{before}{alone}{after}")
      }
    }
  }
}

test "every range with a year is said as dates if both days exist that year, or else is spelled" {
  region = each(aloud.american, aloud.british)
  (year, year_words) = each((2023, "twenty twenty-three"), (2024, "twenty twenty-four"))
  reader = Reader.new(region)
  for month in 0..=13 {
    for last in 1..=32 {
      for first in 0..last {
        written = "{short_date(region, month, [first, last])}/{year}"
        words = if exists(year, month, first) and exists(year, month, last) {
          "{short_date_words(region, month, [first, last])}, {year_words}"
        } else {
          spelled(written)
        }

        for before in ["", "on ", "Gate 5 ", "on 1/1 and "] {
          expect reader.read("{before}{written}.").text == "{reader.read(before).text}{words}."
        }
      }
    }
  }
}

test "only a slash and four digits are a range's year" {
  expect us("1/2-3/4") == "one half to three quarters"
  expect us("on 3/4-5/6/2024") == "on March fourth to May sixth, twenty twenty-four"
  expect classes(each("12/24-26/24", "12/24-26/20245", "12/26-24/2024")) == [:fraction]
  expect classes("1/16-40/1000 lb") == [:measurement]
}
