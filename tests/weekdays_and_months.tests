// Weekdays and months that have no day of the month beside them.

import aloud { Reader }
import random
import ./helpers { classes, draw_links, is_dash, months, pick, us, weekday_forms }

test "weekdays in a run are said in full" {
  expect us("Open Mon-Fri") == "Open Monday to Friday"
  expect us("Classes meet Mon., Wed., Fri.") == "Classes meet Monday, Wednesday, Friday."
  expect us("Monday – Thurs. and Sat&Sun") == "Monday to Thursday and Saturday and Sunday"
  expect us("Mon-Fri, May 4") == "Monday to Friday, May fourth"
  expect us("Open Mon. Through Fri.") == "Open Monday Through Friday."
}

test "a short weekday before a time is said in full" {
  expect us("Open Mon-Fri 9am-5pm, Sat 9am-1pm.")
    == "Open Monday to Friday nine A M to five P M, Saturday nine A M to one P M."
  expect us("Sat. 9:30, Sun., 10 a.m., Wed: 9-5pm")
    == "Saturday nine thirty, Sunday, ten A M, Wednesday: nine to five P M"
}

test "months with a dash between them are said in full" {
  expect us("Sales for Jan.-Mar. 2024 rose.")
    == "Sales for January to March twenty twenty-four rose."
  expect us("May-June, Oct - Dec") == "May to June, October to December"
  expect us("5 Jan.-Mar") == "the fifth of January to March"
  expect us("Jan-Feb 30") == "January to Feb three zero"
}

test "the last short form keeps a period that may end the sentence" {
  expect us("Open Mon.-Fri. Call us") == "Open Monday to Friday. Call us"
  expect us("Shut Jan.-Mar. We rest") == "Shut January to March. We rest"
  expect us("Shut Jan.-Mar. only") == "Shut January to March only"
}

test "a weekday or a month is an ordinary word with no run, date or time beside it" {
  text = each(
    "Jan and April sat in the Sun.",
    "Jan to Mar, or Jan, Feb and May",
    "Monday and Tuesday",
    "We lay in the Sun. And Monday came.",
    "Sun-Times, Sat-nav, Jan-Erik, Mar-a-Lago",
    "Mon-fri, sat-Sun, Jan-mar, may-June, Sun-Jan",
    "- Sat\n- Sun\n- Jan\n- Mar",
    "Sat\n\n-Sun",
  )

  expect us(text) == text and classes(text).is_empty()
}

expect us("Sun 9 miles off") == "Sun nine miles off"
expect us("a_Sat, Sun") == "A underscore S A T, Sun"
expect us("Sun-Sat9") == "Sun-S A T nine"

fn spoken_link(link: Str) -> Text {
  if is_dash(link) { " to " } else { link.replace("&", "and") }
}

test "any run of weekdays is said in full, with its links kept" (seed: u64) {
  reader = Reader.new(each(aloud.american, aloud.british))
  var rng = random.new(seed)
  for _ in 0..50 {
    (count, has_only_commas) = (2 + rng.below(5), rng.below(4) == 0)
    var written = "Open ", spoken = "Open ", has_period = false
    for i, drawn in draw_links(edit rng, count) {
      link: Text = if has_only_commas and i > 0 { ", " } else { drawn }
      (form, full) = weekday_forms[rng.below(weekday_forms.size)]

      // Between a period and a full name, "To" starts a sentence.
      if has_period and link == " To " and form == full { _ = written.pop() }
      has_period = form != full and rng.below(2) == 0
      written.add("{link}{form}{if has_period { "." } else { "" }}")
      spoken.add(spoken_link(link) + full)
    }

    ending = pick(edit rng, ["", " Call us", "\n\nnext", " only", ", they say", "; yes"])
    if has_period and ending is "" | " Call us" | "\n\nnext" { spoken.add(".") }
    expect reader.read(written + ending).text == spoken + ending
  }
}

test "any short weekday is said in full before any time" {
  reader = Reader.new()
  time = each("9am", "9 a.m.", "9:30", "9.30 PM", "9-5pm", "09:00–17:00")
  for (form, full) in weekday_forms {
    for period in ["", "."] {
      if form == full and period == "." { continue }
      expect reader.read("{form}{period} {time}").text == "{full} {reader.read(time).text}"
    }
  }
}

test "any two months are said in full if a dash joins them, and otherwise as they are alone" {
  reader = Reader.new()
  link = each("-", "–", " - ", " – ", " to ", " and ", " or ", ", ", " ")
  forms: List<(Text, Text)> = months.flat_map(full => {
    short = full[..3]
    [
      (copy full, copy full),
      (copy short, copy full),
      (if short == full { copy short } else { "{short}." }, copy full),
    ]
  })

  for (first, first_full) in forms {
    for (last, last_full) in forms {
      speech = reader.read("for {first}{link}{last} only").text
      if is_dash(link) {
        expect speech == "for {first_full} to {last_full} only"
      } else {
        expect speech
          == reader.read("for {first}{link}X").text.trim_suffix("X")
            + reader.read("{last} only").text
      }
    }
  }
}

test "Sun, Sat, Wed and Jan are unchanged with no weekday, month, date or time beside them" {
  reader = Reader.new()
  word = each("Sun", "Sat", "Wed", "Jan")
  neighbors = ["Moon", "Lee", "down", "sun", "may", "Sunny", "Marge", "Mondrian"]
  for link in [" ", ", ", ". ", "., ", ": ", "-", ".-", " – ", " to ", " and ", ", or ", "\n"] {
    for other in neighbors {
      text = "{other}{link}{word}{link}{other}"
      expect reader.read(text).text == text
    }

    for amount in ["45", "$9", "90 kg", "40%", "99.30"] {
      expect reader.read("{word}{link} {amount}").text.starts_with("{word}{link} ")
    }
  }
}

expect us("The SAT desk is open MON-FRI.") == "The SAT desk is open Monday to Friday."

test "two weekdays in capitals with a dash between them sound as they do when capitalized" {
  reader = Reader.new()
  (dash, period) = (each("-", "–", " - ", " – "), each("", "."))
  for (first, first_full) in weekday_forms {
    for (last, last_full) in weekday_forms {
      range = "{first}{period}{dash}{last}{period}"
      for after in ["", " only", " 9am-5pm", " Call us"] {
        // A weekday that's written in full is an ordinary word, and keeps its capitals.
        var expected = reader.read("Open {range}{after}").text
        if first == first_full and period == "." { continue }
        if last == last_full and period == "." { continue }
        if first == first_full {
          expected = expected.replace("Open {first}", "Open {first.upper_ascii()}")
        }

        if last == last_full {
          expected = expected.replace("to {last}", "to {last.upper_ascii()}")
        }

        expect reader.read("Open {range.upper_ascii()}{after}").text == expected
      }
    }
  }
}

test "a weekday in capitals stays unless a dash joins it to another" {
  text = each(
    "MON, WED and FRI",
    "MON TO FRI",
    "SAT or SUN",
    "MON-Fri; Mon-FRI",
    "SAT-style SUN-TIMES",
    "SAT-JUNE",
    "- SAT\n- SUN",
  )

  expect us(text) == text
  expect us("MON-FRI, SAT 9am, SUN May 4") == "Monday to Friday, SAT nine A M, SUN May fourth"
  expect us("Sun, MON-FRI") == "Sun, Monday to Friday"
}
