import aloud { Reader }
import random
import ./helpers {
  classes, draw_links, exists, is_dash, months, ordinals, pick, uk, us, with_suffix,
}

test "days after a month share it, and its year" {
  expect us("June 5 and 6") == "June fifth and sixth"
  expect us("June 5 – 7") == "June fifth to seventh"
  expect us("The fair is on June 10, 11 and 12, 2024.")
    == "The fair is on June tenth, eleventh and twelfth, twenty twenty-four."
  expect us("Jun. 5-7 & 10-12 '24") == "June fifth to seventh and tenth to twelfth, twenty-four"
  expect us("June 5th, 6th, 7th 2024") == "June fifth, sixth, seventh, twenty twenty-four"
  expect us("2024 June 5&6") == "June fifth and sixth, twenty twenty-four"
  expect us("Room 12 June 10, 11 and 12") == "Room twelve June tenth, eleventh and twelfth"
  expect us("May 28 and 30-June 2") == "May twenty-eighth and thirtieth to June second"
  expect us("May 30 and 31 - June 2") == "May thirtieth and thirty-first to June second"
}

test "days before a month share it, and its year" {
  expect us("from 5 to 7 June") == "from the fifth to the seventh of June"
  expect uk("the 5th, 6th, 7th of may") == "the fifth, the sixth, the seventh of May"
  expect uk("28 May, 10 and 11 June")
    == "the twenty-eighth of May, the tenth and the eleventh of June"
  expect uk("1, 2, or 3 Feb 2024")
    == "the first, the second, or the third of February, twenty twenty-four"
}

test "one impossible day has the whole run spelled" {
  expect us("April 29th, 30th and 31st") == "April two nine T H, three zero T H and three one S T"
  expect us("27, 28 and 29 February 2023")
    == "two seven, two eight and two nine February two zero two three"
  expect us("Feb 28&30") == "Feb two eight and three zero"
  expect us("29 to 31 April and 2 May") == "two nine to three one April and the second of May"

  text = each(
    "April 29th, 31st",
    "April 30th and 31st may be wet",
    "April 30th and 31st anniversaries",
    "April 30th and the 31st",
    "April 30th, 29th and 31st",
    "February 30th and the 31st",
    "February 28th to 30th in 2023",
    "April the 29th, 30th and 31st",
    "February 27, 28 and 29 in 2023",
    "February 28th and 29th of 2023",
    "2023 Feb 28th and 29th",
    "29th and 30th of February",
    "29th and the 30th of February",
  )

  expect classes(text) == [:spelled]
}

test "a bare number after the month is a day before punctuation, the end or a small word" {
  after =
    each("", ".", "?", ")", " in town", " were hot", " will be hot", " of this year", "\n\nNext")
  expect us("June 5 and 6{after}") == "June fifth and sixth{after}"
  expect us("In June 5 and 6 were hot") == "In June fifth and sixth were hot"
}

test "a number after a month's day keeps its own reading if what follows shows that it's no day" {
  expect us("Feb 28 and 30 others") == "February twenty-eighth and thirty others"

  other = each(
    "6 people",
    "6%",
    "6 °C",
    "6 €",
    "6 a.m.",
    "6:30",
    "6.5",
    "6 1/2",
    "6-8 pm",
    "6-year-olds",
    "6 July",
    "6 of July",
    "6th of July",
    "6th Avenue",
    "4",
    "5",
    "32",
  )
  link = each("and", "to")
  expect us("June 5 {link} {other}") == "June fifth {link} {us(other)}"
}

test "numbers that aren't a run of days keep their readings" {
  expect us("June 5, 6 in all") == "June fifth, six in all"
  expect us("On June 5, 10 or 12 people came") == "On June fifth, ten or twelve people came"
  expect us("On June 5, and 12 were hurt") == "On June fifth, and twelve were hurt"
  expect us("In May 20 to 30 people came") == "In May twenty to thirty people came"
  expect us("5 or 6 may go") == "five or six may go"
  expect us("28 to 3 June") == "twenty-eight to the third of June"
  expect us("3 Mar 24 to 28 Mar 24")
    == "the third of March, twenty-four to the twenty-eighth of March, twenty-four"
  expect us("Rooms 11 and 12 March 3rd and 4").starts_with("Rooms eleven and twelve March third")
  expect us("Feb 2nd, the 30th anniversary") == "February second, the thirtieth anniversary"
  expect us("June the 5th and the 6th") == "June the fifth and the sixth"
}

test "ordinals that fall before a month, or pass 31, aren't its days" {
  expect us("31st and 30th of April") == "thirty-first and the thirtieth of April"
  expect us("May 30th and 32nd") == "May thirtieth and thirty-second"
}

// Draws two or more rising days, often from the end of a month.
fn draw_days(edit rng: random.Rng) -> List<Int> {
  var all = List.filled_by(if rng.below(2) == 0 { 7 } else { 31 }, i => 31 - i)
  rng.shuffle(edit all)
  all[..2 + rng.below(4)].sorted()
}

fn joining_words(text: Str) -> List<Text> {
  text.words()
    .map(word => copy word)
    .filter(word => word is "to" | "To" | "through" | "until" | "and" | "AND" | "or")
}

test "any run of days is said as dates with its links kept, or else is spelled whole" (seed: u64) {
  (is_day_first, has_suffixes) = (each(false, true), each(false, true))
  reader = Reader.new()
  var rng = random.new(seed)
  for _ in 0..50 {
    (month, days) = (1 + rng.below(12), draw_days(edit rng))
    var written = "", spoken = ""
    for i, link in draw_links(edit rng, days.size) {
      written.add(link + if has_suffixes { with_suffix(days[i]) } else { "{days[i]}" })
      spoken.add(if is_dash(link) { " to " } else { link.replace("&", "and") })
      spoken.add("{if is_day_first { "the " } else { "" }}{ordinals[days[i] - 1]}")
    }

    name = months[month - 1]
    written = if is_day_first { "{written} {name}" } else { "{name} {written}" }
    spoken = if is_day_first { "{spoken} of {name}" } else { "{name} {spoken}" }

    year = 2023 + rng.below(2)
    if year == 2023 {
      written.add(pick(edit rng, [" 2023", ", 2023"]))
      spoken.add(", twenty twenty-three")
    }

    ending = pick(edit rng, ["", ".", " at noon", "; they say"])
    speech = reader.read("on {written}{ending}")
    if days.all(day => exists(year, month, day)) {
      expect speech.text == "on {spoken}{ending}"
    } else {
      run = speech.phrases[1]
      expect run.kind is :spelled and run.source.end - run.source.start == written.size
      expect joining_words(speech.words(run)) == joining_words(written.replace("&", "and"))
    }
  }
}

test "no impossible day is heard, wherever it stands in a run" {
  reader = Reader.new()
  link = each(
    "-",
    " – ",
    " to ",
    " through ",
    " until ",
    " and ",
    " or ",
    " & ",
    ", ",
    ", and ",
    " and the ",
  )
  for month, name in months {
    for day in 29..=31 {
      if exists(2023, month + 1, day) { continue }
      for days in [[27, 28, day], [28, day, 31], [day, 30, 31]] {
        run = days.map(with_suffix).join(link)
        var texts: List<Text> = ["{name} {run}, 2023"]

        // Before a month, a day that doesn't rise may be in an earlier month.
        if days[0] < days[1] < days[2] { texts.push("the {run} of {name} 2023") }
        for text in texts {
          expect not reader.read(text).text.contains(ordinals[day - 1])
        }
      }
    }
  }
}
