// Fractions before a measure that's written out, where they could be taken for dates.

import aloud { Reader, Unit }
import ./helpers { us }

test "a fraction of a measure is no date" {
  expect us("The house sits on 3/4 acre.") == "The house sits on three quarters acre."
  expect us("Lay it on 3/4-inch plywood.") == "Lay it on three quarters-inch plywood."
  expect us("It runs on 1/2 gallon.") == "It runs on one half gallon."
}

test "a date stays one before a unit's plural, or if it's no common fraction" {
  expect us("On 12/25 yard waste stays.") == "On December twenty-fifth yard waste stays."
  expect us("On 3/4 hours change.") == "On March fourth hours change."
}

test "the word price parts a fraction from a price, but not from a run of dates" {
  expect us("Tickets are $5 ½ price today.") == "Tickets are five dollars one half price today."
  expect us("On 12/24 and 1/2 price lists change.")
    == "On December twenty-fourth and January second price lists change."
}

test "a scale or a currency in words makes a fraction after a month, but not in a run of dates" {
  expect us("By June 1/2 million people had left.") == "By June one half million people had left."
  expect us("By June 1/2 dollars were rare.") == "By June one half dollars were rare."
  expect us("On 12/24 and 1/2 dollars fell.")
    == "On December twenty-fourth and January second dollars fell."
}

const names: List<Text> = (
  "acre|inch|foot|yard|meter|metre|gallon|fluid ounce|fluid-ounce|hour|second|degree|percent|"
    + "per cent|hertz|revolution per minute|knot"
).split('|').map(name => copy name)

// Each makes a date of the fraction after it, in one region or both.
const leads: List<Text> = [
  "on ", "due ", "Monday, ", "by ", "on 1/1 and ", "on 1/1, 2/2 or ", "on 1/1-", "on 1-", "June ",
  "2024 June ",
]

test "a common fraction before a measure is heard as it is alone, whatever comes before it" {
  var reader = Reader.new(each(aloud.american, aloud.british))
  reader.add_unit(Unit { written: "kn", singular: "knot", plural: "knots" })
  lead = each(leads)
  for below in [2, 3, 4, 8, 16] {
    for above in 1..below {
      words = reader.read("{above}/{below}").text

      // "1-1/2" is "one and a half".
      last_word = words.cut(' ').1 else panic("it has two terms")
      for name in names {
        for link in [" ", "\u{a0}", "-", "\u{2011}"] {
          text = "{lead}{above}/{below}{link}{name} plots"
          speech = reader.read(text)
          fraction = speech.phrases.first_where(phrase => phrase.source.end > lead.size)
          expect (text, fraction?.kind) == (text, :fraction)
          expect speech.text.ends_with(" {last_word}{link}{name} plots")
        }
      }
    }
  }
}

test "a short date that's no common fraction of a measure is read as it is before any word" {
  reader = Reader.new(each(aloud.american, aloud.british))
  for first in 1..=17 {
    for second in 1..=17 {
      is_common = first < second and second is 2 | 3 | 4 | 8 | 16
      date = "{first}/{second}"
      var texts: List<(Text, Text)> = [
        ("0{date}", "yard"),
        ("{date}/16", "yard"),
        (date, "Yard"),
        (date, "yards"),
        (date, "acreage"),
        (date, "fluid levels"),
        (date, "per the memo"),
      ]

      if not is_common { texts.extend([(date, "yard"), (date, "acre")]) }
      for (written, after) in texts {
        expect reader.read("on {written} {after}").text
          == reader.read("on {written} we").text.replace(" we", " {after}")
      }
    }
  }
}
