// What's left of a date that a hint cuts into.

import aloud { Reader, Way }
import ./helpers { read_marked, uk_with, us_with }

test "it gets no second \"the\"" {
  expect us_with("on the 4th of July «2024»", [:year]) == "on the fourth of July twenty twenty-four"
  expect uk_with("the 03/04/«2024»", [:year]) == "the third of April/twenty twenty-four"
  expect us_with("the 3rd «and the» 4th of July", [:words("and the")])
    == "the third and the fourth of July"
  expect us_with("the «3rd» and 4th of July", [:ordinal]) == "the third and the fourth of July"
}

test "it starts as the whole date does" {
  reader = Reader.new(each(aloud.american, aloud.british))
  way = each(Way.year, Way.number, Way.characters)
  for before in ["", "on ", "the ", "The\n", "a ", "every ", "Ann's ", "my ", "her ", "the end, "] {
    for date in ["4th of July", "4 July", "3-5 June", "3rd and 4th of May", "30 May-2 June"] {
      whole = reader.read("{before}{date} 2024").text.cut_last(',').0
      expect read_marked(reader, "{before}{date} «2024»", [way]).text.starts_with("{whole} ")
    }
  }
}

test "February 29 is heard if its year is hinted as no year" {
  expect us_with("February 29, «2023»", [:number])
    == "February twenty-ninth, two thousand twenty-three"
  expect us_with("the 29th of February «2023»", [:number])
    == "the twenty-ninth of February two thousand twenty-three"
}
