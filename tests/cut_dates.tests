// What's left of a date that a hint cuts into.

import aloud { Reader, Span, Way }
import ./helpers { exists, months, ordinals, read_marked, roman, uk_with, us_with }

test "what's left of a date gets no second \"the\"" {
  expect us_with("on the 4th of July «2024»", [:year]) == "on the fourth of July twenty twenty-four"
  expect uk_with("the 03/04/«2024»", [:year]) == "the third of April/twenty twenty-four"
  expect us_with("the 3rd «and the» 4th of July", [:words("and the")])
    == "the third and the fourth of July"
  expect us_with("the «3rd» and 4th of July", [:ordinal]) == "the third and the fourth of July"
}

test "what's left of a date starts as the whole date does" {
  reader = Reader.new(each(aloud.american, aloud.british))
  way = each(Way.year, Way.number, Way.characters)
  for before in ["", "on ", "the ", "The\n", "a ", "every ", "Ann's ", "my ", "her ", "the end, "] {
    for date in ["4th of July", "4 July", "3-5 June", "3rd and 4th of May", "30 May-2 June"] {
      whole = reader.read("{before}{date} 2024").text.cut_last(',').0
      expect read_marked(reader, "{before}{date} «2024»", [way]).text.starts_with("{whole} ")
    }
  }
}

test "February 29 is heard if its year is hinted as no year" {
  expect us_with("February 29, «2023»", [:number])
    == "February twenty-ninth, two thousand twenty-three"
  expect us_with("the 29th of February «2023»", [:number])
    == "the twenty-ninth of February two thousand twenty-three"
}

test "a short month loses its period before a hinted day" {
  speech = read_marked(Reader.new(), "Feb. «28», 2023", [:ordinal])
  expect speech.text == "February twenty-eighth, twenty twenty-three"
  expect speech.phrases[0].source == Span { start: 0, end: 4 } and not speech.phrases[0].is_hinted

  expect us_with("Sept.«5th»", [:ordinal]) == "September fifth"
  expect us_with("mar.\n«5», 2024", [:ordinal]) == "March\nfifth, twenty twenty-four"
  expect us_with("Jan. 30-Feb. «2»", [:ordinal]) == "January thirtieth-February second"
  expect us_with("Feb. «29», 2023", [:ordinal]) == "February two nine, twenty twenty-three"
}

test "every short month loses its period before a hinted day, which is heard only if it exists" {
  reader = Reader.new(each(aloud.american, aloud.british))
  for i, name in months {
    if name == "May" { continue }
    for day in 1..=31 {
      for (written, article) in [("{day}", ""), (roman(day), "the ")] {
        spoken = read_marked(reader, "{name[..3]}. «{written}»", [:ordinal]).text
        expect spoken.starts_with("{name} ")
        expect (spoken == "{name} {article}{ordinals[day - 1]}") == exists(2024, i + 1, day)
      }
    }
  }
}

test "a month's period stays unless the month is short and a hinted day follows it" {
  expect us_with("by Feb. «28» came", [:number]) == "by February. twenty-eight came"
  expect us_with("in Jan. «100th» place", [:ordinal]) == "in Jan. one hundredth place"
  expect us_with("in Feb.\n\n«2» place", [:ordinal]) == "in February.\n\nsecond place"
  expect us_with("in May. «2» place", [:ordinal]) == "in May. second place"
  expect us_with("they mar. «2» place", [:ordinal]) == "they mar. second place"
  expect us_with("«Feb». «2»", [:characters, :ordinal]) == "F E B. second"
}
