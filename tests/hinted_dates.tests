// Spans that are hinted as dates.

import aloud { DateOrder, Reader, Region }
import ./helpers {
  exists, fits, hinted_kinds, read_marked, short_date, short_date_words, spelled, uk_with, us_with,
}

test "a hinted date needs no word before it, and an impossible one is spelled" {
  text = "Christmas is «12/25», not «2/30», and costs $40."
  speech = read_marked(Reader.new(), text, [:date(none), :date(none)])
  expect speech.text
    == "Christmas is December twenty-fifth, not two slash three zero, and costs forty dollars."
  expect speech.phrases.any(phrase => phrase.kind is :money and not phrase.is_hinted)
  expect hinted_kinds(text, [:date(none), :date(none)]) == [:date, :spelled]
}

test "a hint's order says which field is the month, but not how the date is said" {
  expect uk_with("It is «3/4/2024».", [:date(:month_first)])
    == "It is the fourth of March, twenty twenty-four."
  expect us_with("«24-26/12», «2024-03-04», «3 May»", [
    :date(:day_first),
    :date(:day_first),
    :date(:month_first),
  ]) == "December twenty-fourth to twenty-sixth, March fourth, twenty twenty-four, the third of May"
}

test "forms that need their neighbors, or are read in parts, are whole dates with a hint" {
  (written, spoken) = each(
    ("may 5", "May fifth"),
    ("June 45", "June four five"),
    ("March the 3rd, 2024", "March the third, twenty twenty-four"),
    ("3rd day of March", "the third day of March"),
    ("The 4th of July", "The fourth of July"),
    ("12/24-12/26", "December twenty-fourth to December twenty-sixth"),
    ("5 May until the 2nd of June", "the fifth of May until the second of June"),
    ("2/28 to 2/30", "two slash two eight to two slash three zero"),
    ("3-Mar-24", "the third of March, twenty-four"),
    ("June 5 and 6", "June fifth and sixth"),
    ("1/2000", "January two thousand"),
    ("13/2024", "one three slash two zero two four"),
  )

  expect us_with("In «{written}» we left", [:date(none)]) == "In {spoken} we left"
}

test "what isn't wholly a date doesn't fit" {
  written =
    each("tomorrow", "June", "5", "3.4", "1/2/3", "on 3/4", "3/4 and 3/5", "5 June.", "3/4-")
  expect not fits(written, :date(none))
}

test "a hinted date sounds as it does where it needs no hint" {
  reader = Reader.new(each(aloud.american, aloud.british))
  forms = [
    "3/4/24",
    "03.04.2024",
    "04/05",
    "2024-03-04",
    "2024 Mar 4",
    "Mar. 3rd, 2024",
    "3-Mar-2024",
    "5 Jan.",
    "4th of July",
    "3–5 March",
    "June 5th, 6th and 7th",
    "5/6 June",
    "May 30-June 2",
    "5 May - 6 June 2024",
    "Feb. 2024",
    "3/2024",
    "Feb 30",
    "31st of April",
    "29 Feb 1900",
  ]

  for written in forms {
    for before in ["", "on ", "the ", "every ", "Ann's ", "20; "] {
      for after in ["", " party", " Then", ", then"] {
        expect read_marked(reader, "{before}«{written}»{after}", [:date(none)]).text
          == reader.read("{before}{written}{after}").text
      }
    }
  }
}

test "in either order, a short date or its range is a date exactly when its days exist" {
  region = each(aloud.american, aloud.british)
  order = each(DateOrder.all)
  reader = Reader.new(region)
  for month in 0..=13 {
    for day in 0..=31 {
      for size in 1..=min(2, day + 1) {
        days = List.filled_by(size, i => day - size + 1 + i)
        written = short_date(Region { ..region, date_order: order }, month, days)
        expect read_marked(reader, "«{written}»", [:date(order)]).text
          == if days.all(n => exists(2024, month, n)) {
            short_date_words(region, month, days)
          } else {
            spelled(written)
          }
      }
    }
  }
}
