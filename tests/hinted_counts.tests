// Spans that are hinted as numbers, ordinals and years.

import aloud { Reader, Region }
import ./helpers { fits, hinted_kinds, read_marked, roman, uk_with, us_with }
import ./listener

test "Roman numerals are read as their hints say" {
  text = "Henry «VIII» missed World War «II», the «XXIII» Olympiad and «MCMLXXXIV»."
  expect us_with(text, [:ordinal, :number, :ordinal, :year])
    == "Henry the eighth missed World War two, the twenty-third Olympiad and nineteen eighty-four."
  expect hinted_kinds(text, [:ordinal, :number, :ordinal, :year])
    == [:ordinal, :number, :ordinal, :year]
  expect us_with("THE\t«ix» and the «9»", [:ordinal, :ordinal]) == "THE\tninth and the ninth"
}

test "a hinted number is cut out of what it would have been part of" {
  expect us_with("Go to «100» W. Broadway, Gate B«12».", [:number, :number])
    == "Go to one hundred W. Broadway, Gate B twelve."
  expect us_with("Room «12» - 15 June", [:number]) == "Room twelve - the fifteenth of June"
  expect us_with("On Feb 29, «1500» people marched", [:number])
    == "On February twenty-ninth, one thousand five hundred people marched"
}

test "a number is said as a count, in any form that the reader knows" {
  (written, spoken) = each(
    ("007", "seven"),
    ("000", "zero"),
    ("1984", "one thousand nine hundred eighty-four"),
    ("10000001", "ten million one"),
    ("-01.50", "minus one point five zero"),
    (".5", "point five"),
    ("1,00,000", "one hundred thousand"),
    ("2 500 000", "two million five hundred thousand"),
    ("#5", "number five"),
    ("2.5 million", "two point five million"),
    ("5k", "five thousand"),
  )

  expect us_with("in «{written}»", [:number]) == "in {spoken}"
}

test "the region applies to a hinted count" {
  expect uk_with("«CV», «105th», «2005»", [:number, :ordinal, :year])
    == "one hundred and five, one hundred and fifth, two thousand and five"
  reader = Reader.new(Region { ..aloud.british, decimal_mark: :comma })
  expect read_marked(reader, "«1.000,5»", [:number]).text == "one thousand point five"
}

test "what isn't wholly a number, an ordinal or a year doesn't fit" {
  expect not fits(
    each("IIII", "Iv", "IC", "MMMM", "I I", "5-10", "1/2", "1,23", "5.", "5x"),
    :number,
  )
  expect not fits(each("2.5", "-1", "3th", "1 st", "XXth", "first"), :ordinal)
  expect not fits(each("999", "3000", "0999", "01984", "1,984", "1984s", "CM", "MMM"), :year)
}

test "a number has up to 36 digits, not counting leading zeros" {
  most = "9".repeat(36)
  expect listener.decimal(us_with("«{each("", "00")}{most}»", [:number])) == most
  expect not fits(each("1{most}", "{most}.5"), :number)
}

test "every number up to 3999 is heard, in digits or in Roman of either case" {
  reader = Reader.new(each(aloud.american, aloud.british))
  for n in 1..=3999 {
    for written in ["{n}", roman(n), roman(n).lower_ascii()] {
      expect listener.whole(read_marked(reader, "«{written}»", [:number]).text) == n
      ordinal = read_marked(reader, "«{written}»", [:ordinal]).text
      expect listener.ordinal(ordinal.trim_prefix("the ")) == n
      expect ordinal.starts_with("the ") == (written != "{n}")
      if 1000 <= n <= 2999 {
        expect listener.year(read_marked(reader, "«{written}»", [:year]).text) == n
      }
    }
  }
}

test "a row of up to five Roman letters fits a hint only if it's a standard numeral" {
  standard = Set.of(List.filled_by(3999, i => roman(i + 1)))
  reader = Reader.new()
  var rows: List<Text> = [""]
  for _ in 0..5 {
    rows = rows.flat_map(row => "IVXLCDM".char_list().map(letter => "{row}{letter}"))
    for row in rows {
      _ = read_marked(reader, "«{row}»", [:number]) catch _ {
        expect not standard.has(row)
        continue
      }

      expect standard.has(row)
    }
  }
}
