// The calendar is checked across a hint's edge.

import aloud { Reader, Way }
import random
import ./helpers {
  draw_hints, exists, hinted_kinds, months, ordinals, pick, read_marked, roman, uk_with, us_with,
  with_suffix,
}

test "a hinted day or year counts with the month beside it" {
  expect us_with("February «30»", [:ordinal]) == "February three zero"
  expect us_with("February «28»", [:ordinal]) == "February twenty-eighth"
  expect us_with("February 29, «2023»", [:year]) == "February two nine, twenty twenty-three"
  expect us_with("Feb 29: «MMCCC» saints", [:year]) == "Feb two nine: twenty-three hundred saints"
  expect us_with("«xxxi» June", [:ordinal]) == "X X X I June"
  expect hinted_kinds("June «31», «2/29» 2023", [:ordinal, :date(none)]) == [:spelled, :spelled]
}

test "a hinted day or year counts with the rest of a numeric date" {
  expect us_with("2/«30»/2024", [:ordinal]) == "two/three zero/twenty twenty-four"
  expect us_with("2/29/«2023»", [:year]) == "two slash two nine/twenty twenty-three"
  expect us_with("«2/29», 23", [:date(none)]) == "two slash two nine, twenty-three"
  expect us_with("«2/29», «23»", [:date(none), :number]) == "February twenty-ninth, twenty-three"
  expect us_with("«2/29»/23", [:date(none)]) == "two slash two nine/twenty-three"
  expect us_with("the «30» of 2/2024", [:ordinal])
    == "the three zero of February twenty twenty-four"
  expect uk_with("«5/6», 31st", [:date(none)]) == "the fifth of June, three one S T"
}

test "only the days that don't exist are spelled" {
  expect us_with("June «30» and «31»", [:ordinal; 2]) == "June thirtieth and three one"
  expect us_with("February «28» to 30", [:ordinal]) == "February twenty-eighth to three zero"
  expect us_with("Feb «29» and «30» - 2023", [:ordinal; 2])
    == "Feb two nine and three zero - twenty twenty-three"
  expect us_with("«2/29» to «3/31», 2023", [:date(none), :date(none)])
    == "two slash two nine to March thirty-first, twenty twenty-three"
}

test "a span that's hinted as no date, ordinal or year is never a day or a year" {
  expect us_with("February «30»", [:number]) == "February thirty"
  expect us_with("June «12» and 31 were hurt", [:number]) == "June twelve and thirty-one were hurt"
  expect us_with("Feb 29, «10» were hurt", [:number]) == "February twenty-ninth, ten were hurt"
  expect us_with("02/29/«23»", [:characters]) == "February twenty-ninth/two three"
  expect us_with("«2/29» «1999»", [:date(none), :characters])
    == "February twenty-ninth one nine nine nine"
}

test "a number that's hinted as no year doesn't keep a February 29 near it spelled" {
  expect us_with("Feb 29: «1500» came", [:number])
    == "February twenty-ninth: one thousand five hundred came"
  expect us_with("«1999»: on 2/29", [:characters]) == "one nine nine nine: on February twenty-ninth"
  expect us_with("February the 29th - «1999»", [:words("Prince")])
    == "February the twenty-ninth - Prince"
  expect us_with("Feb, 29th, «10» were hurt", [:number]) == "Feb, twenty-ninth, ten were hurt"
}

test "February 29 stays spelled beside a hint if anything else rules it out" {
  expect us_with("Feb 29: «2023»", [:year]) == "Feb two nine: twenty twenty-three"
  expect us_with("In 2023, Feb 29: «1500» came", [:number]).contains("Feb two nine")
  expect us_with("In «MMXXIII», Feb 29: «1500» came", [:year, :number]).contains("Feb two nine")
  expect us_with("Feb 29-30: «1500» came", [:number]).starts_with("Feb two nine dash three zero")
  expect us_with("Feb 29 «10:30» 2023", [:duration]).starts_with("Feb two nine")
}

test "a hint on another part of an impossible date doesn't let its day be heard" {
  expect us_with("Feb 29 to «29 Feb» «2023»", [:date(none), :year])
    == "Feb two nine to two nine Feb twenty twenty-three"
  expect us_with("«FEB» 30th", [:characters]) == "F E B three zero T H"
  expect us_with("«Juni» 31st", [:words("June")]) == "June three one S T"
  expect us_with("June «30» and 31st", [:number]) == "June thirty and three one S T"
  expect us_with("June 31st_«x»", [:characters]) == "June three one S T_X"
}

test "a number that's no day of the month near it is left alone beside a hint" {
  expect us_with("Gate 31 «June 5»", [:date(none)]) == "Gate thirty-one June fifth"
  expect us_with("She came «31» in June", [:ordinal]) == "She came thirty-first in June"
  expect us_with("«June» 31st", [:words("Team")]) == "Team thirty-first"
  expect us_with("45/«12/25»", [:date(none)]) == "forty-five/December twenty-fifth"
}

// Each has a "_" for the month, a "#" for the day and a "%" for the year, in that order or another.
const frames: List<Text> = (
  "_ #, %|_ # %|# _ %|the # of _, %|# day of _ in %|_, # (%)|#, _ %|the # in _, %|In %, _ #|% _ #|"
    + "#-_-%|_ 20th and #, %|20th to # _ %|_ 20-#, %|_ # at 5 pm, %|_ 20 till # of %|_\t# - %"
).split('|').map(frame => copy frame)

test "with a hint on its day, its year or both, a day is heard exactly when it exists" {
  reader = Reader.new(each(aloud.american, aloud.british))
  (has_day_hint, has_year_hint) = each((true, false), (false, true), (true, true))
  is_roman = each(false, true)
  for frame in frames {
    var ways = List<Way>()
    for byte in frame.bytes {
      if byte == '#' and has_day_hint { ways.push(:ordinal) }
      if byte == '%' and has_year_hint { ways.push(:year) }
    }

    for month in [1, 2, 6] {
      for day in 28..=31 {
        for year in [1900, 2000, 2023, 2024] {
          ordinal = ordinals[day - 1]
          day_text = if has_day_hint { hint(day, is_roman) } else { with_suffix(day) }
          year_text = if has_year_hint { hint(year, is_roman) } else { "{year}" }
          text =
            frame.replace("_", months[month - 1]).replace("#", day_text).replace("%", year_text)
          is_heard = read_marked(reader, text, ways).text.contains(ordinal)
          expect (text, is_heard) == (text, exists(year, month, day))
        }
      }
    }
  }
}

fn hint(n: Int, is_roman: Bool) -> Text { "«{if is_roman { roman(n) } else { "{n}" }}»" }

test "a hinted leap day is heard exactly when the year beside it has one" {
  reader = Reader.new(each(aloud.american, aloud.british))
  date = each("2/29", "2/28-29", "Feb 29", "29 February", "2/29-3/1")
  for frame in ["_, #", "_ #", "_ in #", "_ (#)", "_: #", "In #, _", "#: _", "_ 10:30 #"] {
    for year in [1900, 2000, 2023, 2024] {
      text = frame.replace("_", "«{date}»")
      var ways: List<Way> = [:date(:month_first)]
      alone = read_marked(reader, text.replace("#", "{year}"), ways).text
      ways.insert(if frame.ends_with("_") { 0 } else { 1 }, :year)
      both = read_marked(reader, text.replace("#", "«{roman(year)}»"), ways).text
      for spoken in [alone, both] {
        expect (text, spoken.contains("twenty-ninth")) == (text, exists(year, 2, 29))
      }
    }
  }
}

// Whether some words have a February 30 or 31, or a February 29 in 2023.
fn has_impossible_date(spoken: Str) -> Bool {
  var words = spoken.replace("February", "Feb").replace("twenty twenty-three", "2023")
  words = words.replace("Feb the ", "Feb ").replace(" of Feb", " Feb").replace(" of 2023", " 2023")

  // The first 29th of "Feb 29th Feb 2023" has a month of its own.
  words = words.replace(", 2023", " 2023").replace("Feb twenty-ninth Feb", "")
  ["Feb twenty-ninth 2023", "twenty-ninth Feb 2023"].any(date => words.contains(date))
    or ["Feb thirtieth", "Feb thirty-first", "thirtieth Feb", "thirty-first Feb"].any(
      date => words.contains(date)
    )
}

test "no hint but the caller's words brings an impossible date into a text that has none" {
  reader = Reader.new(each(aloud.american, aloud.british))
  tokens = (
    "Feb|February|Feb|February|29|30|31|29th|30th|31st|XXIX|XXX|xxxi|5|2023|MMXXIII|2/29|02/29|29/2|"
      + "2/2023|28-29|x|1:05"
  ).split('|').list()

  var rng = random.new(3)
  for _ in 0..8_000 {
    var source = pick(edit rng, tokens)
    for _ in 0..=rng.below(3) {
      source.add(pick(edit rng, [
        " ", " ", " ", " ", ", ", "-", "/", " of ", " and ", " the ", "_",
      ]))
      source.add(pick(edit rng, tokens))
    }

    if has_impossible_date(reader.read(source).text) { continue }
    hints = draw_hints(edit rng, reader, source).filter(hint => hint.way is not :words(_))
    spoken = reader.read_with_hints(source, hints).text
    expect not has_impossible_date(spoken)
  }
}
