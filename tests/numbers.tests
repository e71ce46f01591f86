import aloud { Reader, Region }
import ./helpers { classes, uk, us }

test "a whole number is said in words" {
  expect us("I have 3.") == "I have three."
  expect us("1,234 or 2,00,000") == "one thousand two hundred thirty-four or two hundred thousand"
  expect uk("101 dogs") == "one hundred and one dogs"
  expect us("25000000") == "twenty-five million"
  expect us("#1") == "number one"
}

test "decimals are said one by one" {
  expect us("3.140, 0.5 and .25") == "three point one four zero, zero point five and point two five"
  expect us("0.123456789") == "zero point one two three four five six seven eight nine"
  expect us("wait...5") == "wait...five"
}

test "a region may write a decimal comma" {
  reader = Reader.new(Region { ..aloud.british, decimal_mark: :comma })
  expect reader.read("1.000,5, then 2").text == "one thousand point five, then two"
}

test "a hyphen is a minus sign only where a number starts" {
  expect us("-5 and (−0.5)") == "minus five and (minus zero point five)"
  expect us("an F-16, a 3-year-old") == "an F-sixteen, a three-year-old"
  expect us("2+2=4") == "two plus two equals four"
}

test "a range, a score or a ratio is said with to" {
  expect us("pages 10-12, 1.5–2") == "pages ten to twelve, one point five to two"
  expect us("won 3-2 at 16:9") == "won three to two at sixteen to nine"
}

test "a number with its ending is said as an ordinal" {
  expect us("1st 22ND 3rd 11th 112th") == "first twenty-second third eleventh one hundred twelfth"
  expect us("the 1,000th") == "the one thousandth"
}

test "digits that aren't an amount are spelled" {
  expect us("007") == "zero zero seven"
  expect classes(each("1,23", "1,2,3", "0,123", "2st", "41111111", "94103-1234", "1-2-3", "1e9"))
    == [:spelled]
}

expect us("1st-3rd") == "first to third"

test "a comparison is spoken before an amount" {
  expect us("p < 0.5, >3, ~$4")
    == "p less than zero point five, greater than three, about four dollars"
  expect us("> 5 <b>6</b>") == "> five <b>six</b>"
}

test "a minus sign is heard however it's typed, and wherever it opens a number" {
  expect us("It fell to –5 °C.") == "It fell to minus five degrees Celsius."
  expect us("+/-5%") == "plus/minus five percent"
  expect us("**-5** |-5| '-5'") == "**minus five** |minus five| 'minus five'"
  expect us("-10–-5") == "minus ten–minus five"
  expect us("10^-3") == "ten^minus three"
  expect us("10⁻³") == "ten superscript minus superscript three"
}

test "a mark that closes something leaves the next dash or period as punctuation" {
  expect us("It rose 5%.10 people left") == "It rose five percent.ten people left"
  expect us("She said \"no\".5 Then") == "She said \"no\".five Then"
  expect us("She said \"no\"-5 times") == "She said \"no\"-five times"
}

test "an en dash after a number is no sign" { expect us("pages 10 –15") == "pages ten –fifteen" }

test "a comparison of two marks is said whole, and an arrow is none" {
  expect us("age >= 18, n<=5")
    == "age greater than or equal to eighteen, n less than or equal to five"
  expect us("5 != 6") == "five does not equal six"
  expect us("p < .05, t > -2") == "p less than point zero five, t greater than minus two"
  expect us("4 -> 5 => 6") == "four -> five => six"
}

test "a comparison sounds the same before any amount, however it's typed" {
  (typed, said) = each(
    ("<= ≤", "less than or equal to"),
    (">= ≥", "greater than or equal to"),
    ("!= ≠", "does not equal"),
    ("<", "less than"),
    (">", "greater than"),
  )

  for mark in typed.words() {
    for amount in ["5", ".5", "-5", "−.5", "½", "$5", "¥5", "-€5", "5 kg", "3/4"] {
      for gap in ["", " "] {
        expect us("7 {mark}{gap}{amount}") == "seven {said} {us(amount)}"
      }
    }
  }
}
