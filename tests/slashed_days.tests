// Two days with a slash between them, beside a named month.

import aloud { Reader }
import ./helpers { classes, exists, months, ordinals, us, with_suffix }

test "two days with a slash between them are a range" {
  expect us("the night of June 5/6, 1944")
    == "the night of June fifth to sixth, nineteen forty-four"
  expect us("the night of 5/6 June 1944")
    == "the night of the fifth to the sixth of June, nineteen forty-four"
}

test "one impossible day has both sides of a slash spelled" {
  expect us("June 30/31") == "June three zero slash three one"
  expect us("In June 30/31 we left") == "In June three zero slash three one we left"
  expect us("June 29th / 31st") == "June two nine T H / three one S T"
}

expect us("In June 2/3 of voters left.") == "In June two thirds of voters left."

// Each has a "_" for the two days and an "M" for their month.
const forms: List<Text> = (
  "M _|M _, 2023|M _ 2024|M _ '23|2023 M _|M _ in 2023|M _ and 31|on M _ we left|the M _ raid|"
    + "Sat. M _|M _ - July 31|_ M|on _ M|_ M 2023|_-M-2023|on 1 and _ M|1-_ M|28 Jan, _ M|"
    + "Room 40 _ M|In 2023, _ M"
).split('|').map(form => copy form)

test "a slash between a day and the next sounds as a dash does" {
  reader = Reader.new(each(aloud.american, aloud.british))
  slash = each("/", " / ")
  for name in ["February", "Feb", "June", "July"] {
    for day in 2..=30 {
      for days in [
        "{day}{slash}{day + 1}",
        "{day.zero_pad(2)}{slash}{(day + 1).zero_pad(2)}",
        "{with_suffix(day)}{slash}{with_suffix(day + 1)}",
      ] {
        for form in forms {
          text = form.replace("M", name)
          dashed = reader.read(text.replace("_", days.replace("/", "-"))).text

          // Where the dash makes no date, the slash has its old reading.
          if not dashed.contains(ordinals[day]) and not dashed.contains("dash") { continue }
          expect reader.read(text.replace("_", days)).text
              .replace("slash", "dash")
              .replace("/", "-")
            == dashed.replace("slash", "dash")
        }
      }
    }
  }
}

test "no impossible day is heard on either side of a slash" {
  reader = Reader.new(each(aloud.american, aloud.british))
  form = each("M _", "_ M", "M 20 and _", "M 20-_", "M 20/21 or _", "20 and _ M", "20-_ M")
  for month, name in months {
    for day in 28..=30 {
      unheard = [day, day + 1].filter(other => not exists(2023, month + 1, other))
      if unheard.is_empty() { continue }
      (first, last) = (with_suffix(day), with_suffix(day + 1))
      for days in ["{day}/{day + 1}", "{first}/{last}", "{first} / {last}"] {
        for before in ["", "on ", "Room 12 ", "$5 ", "on 3/4 and ", "on 3/4-", "May 5-", "Jan-"] {
          for after in ["", ".", " at noon", " - 2nd July"] {
            date = form.replace("M", name).replace("_", days)
            spoken = reader.read("{before}{date}, 2023{after}").text

            // In "May 5-30th / 31st February", the 30th is May's, as it is before a dash.
            is_earlier = before is "May 5-" | "Jan-" and days.contains(" ") and form.ends_with("M")
            for other in unheard {
              expect not spoken.contains(ordinals[other - 1]) or (is_earlier and other == day)
            }
          }
        }
      }
    }
  }
}

test "two days with a slash between them stay a fraction before of, a measure or a unit" {
  after = each(" of them", " cup", "-inch nails", " lb", "kg", "%", " gallon", " miles", " million")
  for fraction in ["1/2", "3/4", "30/31"] {
    expect us("By June {fraction}{after}") == "By June {us("{fraction}{after}")}"
  }

  expect us("5/6 of June") == "five sixths of June"
}

test "a slash makes a fraction unless it's between a day and the next, beside a month" {
  for first in 1..=33 {
    for second in 1..=33 {
      if second == first + 1 and second <= 31 { continue }
      fraction = us("{first}/{second}")
      expect us("June {first}/{second}") == "June {fraction}"
      expect us("{first}/{second} June") == "{fraction} June"
    }
  }

  expect us("5/6 may go") == "five sixths may go"
  expect us("In June 2/3 voted") == "In June two thirds voted"
  expect us("June 5 and 7/8") == "June fifth and seven eighths"
  expect us("on 3/4 and 5 June") == "on March fourth and the fifth of June"
  expect us("June 5 / 6 people") == "June fifth / six people"
  expect classes("June 5/6/2024") == [:date]
}
