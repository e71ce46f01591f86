// Two numbers with only white space between them.

import aloud { Reader }
import ./helpers { read_marked, roman, us, us_with }
import ./listener

test "a comma parts two numbers that would be heard as one" {
  expect us("20 $5 bills") == "twenty, five dollar bills"
  expect us("100 $20 bills") == "one hundred, twenty dollar bills"
  expect us("In 2020 5 people came") == "In twenty twenty, five people came"
  expect us("30 3rd graders") == "thirty, third graders"
  expect us("20 one-way tickets") == "twenty, one-way tickets"
  expect us("2 .22 rifles") == "two, point two two rifles"
  expect us("0.5\t5") == "zero point five,\tfive"
  expect us("20 Second Street") == "twenty, Second Street"
  expect us("20 5x") == "twenty, five X"
}

test "no comma parts two numbers that can't be heard as one" {
  expect us("2 $5 bills and 20 $10 bills") == "two five dollar bills and twenty ten dollar bills"
  expect us("a 20 point lead, a 20 second delay") == "a twenty point lead, a twenty second delay"
  expect us("20 million, 100 hundreds") == "twenty million, one hundred hundreds"
}

// Whether a listener can hear all of `first`, and the start of `second`, as one number.
fn runs_together(first: Str, second: Str) -> Bool {
  both = "{first} {second.cut(' ').0}"
  [copy both, both.replace("ty ", "ty-")].any(words => {
    listener.decimal(words) is not none
      or listener.ordinal(words) is not none
      or (second.starts_with("point") and not first.contains("point"))
  })
}

test "no two numbers are heard as one, and only a comma is ever added" {
  reader = Reader.new(each(aloud.american, aloud.british))
  gap = each(" ", "\u{a0}", "\n", "\t")
  var numbers: List<Text> = ["1,000", "2,500", "20,000", "3,000,000", "1.5", ".25", "20.0"]
  for n in 0..=130 { numbers.push("{n}") }
  sequels = numbers + ["1st", "2nd", "12th", "30th", "$5", "USD 20", "7 kg", "9am", "six", "tenth"]
  spoken_sequels = sequels.map(second => copy reader.read(second).text)
  for first in numbers {
    before = reader.read(first).text
    for i, after in spoken_sequels {
      spoken = reader.read("{first}{gap}{sequels[i]}").text

      // A no-break space makes one number of "5 100".
      if gap == "\u{a0}"
          and first.to_int() is some(1..=999)
          and sequels[i].to_int() is some(100..=999) {
        expect listener.decimal(spoken) == "{first}{sequels[i]}"
        continue
      }

      expect spoken == "{before},{gap}{after}"
        or (spoken == "{before}{gap}{after}" and not runs_together(before, after))
    }
  }
}

test "a comma reaches across a hint's edge" {
  expect us_with("Row 20 «iv»", [:number]) == "Row twenty, four"
  expect us_with("«XX» 4, «C» «5 6»", [:number, :number, :characters])
    == "twenty, four, one hundred, five, six"
  expect us_with("20«iv» 30 «x»", [:number, :words(" Five!")]) == "twenty, four thirty,  Five!"
  expect us_with("«20»-«5»", [:number, :number]) == "twenty,-five"
  expect us_with("100 2024-«03»", [:characters]).starts_with("one hundred, twenty twenty-four")
}

test "a hint neither doubles a comma nor takes one away" {
  expect us_with("20 «5» 2 «.5»", [:number, :number]) == "twenty, five two, point five"
  expect us_with("20 «5»", [:words("cats")]) == "twenty, cats"
  expect us_with("«20» 5", [:words("twenty")]) == "twenty five"
  expect us_with("«5» Point Road, a «20» point lead", [:number, :number])
    == "five Point Road, a twenty point lead"
}

test "two numbers have a comma between them with hints exactly when they do without" {
  reader = Reader.new(each(aloud.american, aloud.british))
  for first in 1..=130 {
    for second in 1..=130 {
      spoken = reader.read("{first} {second}").text
      expect read_marked(reader, "«{roman(first)}» {second}", [:number]).text == spoken
      expect read_marked(reader, "{first} «{roman(second)}»", [:number]).text == spoken
      expect read_marked(reader, "«{first}»«{roman(second)}»", [:number, :number]).text == spoken
    }
  }
}
