// The English words for whole numbers. A number is passed as its ASCII digits, since text can hold
// one that's too long for an Int.

import ../region { Region }

const below_twenty: List<Text> = [
  "zero", "one", "two", "three", "four", "five", "six", "seven", "eight", "nine", "ten", "eleven",
  "twelve", "thirteen", "fourteen", "fifteen", "sixteen", "seventeen", "eighteen", "nineteen",
]

pub const from_twenty: List<Text> = [
  "twenty", "thirty", "forty", "fifty", "sixty", "seventy", "eighty", "ninety",
]

pub const powers_of_thousand: List<Text> = [
  "thousand", "million", "billion", "trillion", "quadrillion", "quintillion", "sextillion",
  "septillion", "octillion", "nonillion", "decillion",
]

pub type BelowHundred = Int where 0 <= it <= 99
pub type Year = Int where 1000 <= it <= 9999

// Whether a word in lower case can be the last of a number's words.
pub fn is_number_word(word: Str) -> Bool {
  below_twenty.has(word)
    or from_twenty.has(word)
    or powers_of_thousand.has(word)
    or word is "hundred" | "dozen"
}

// Whether a word in lower case can be the last of an ordinal's words.
pub fn is_ordinal_word(word: Str) -> Bool { ordinal_words.has(word) }

const ordinal_words: Set<Text> = Set.of(
  (below_twenty + from_twenty + ["hundred"] + powers_of_thousand).map(word => to_ordinal(word))
)

pub fn below_hundred(n: BelowHundred) -> Text {
  if n < 20 { return below_twenty[n] }
  tens = from_twenty[n / 10 - 2]
  if n % 10 == 0 { tens } else { "{tens}-{below_twenty[n % 10]}" }
}

// Says two digits as in a year or a time, where 05 is "oh five".
pub fn digit_pair(n: BelowHundred) -> Text {
  if n == 0 { "oh oh" } else if n < 10 { "oh {below_twenty[n]}" } else { below_hundred(n) }
}

pub fn each_digit(digits: Str) -> Text {
  require digits.bytes.all(byte => byte.is_digit())

  digits.bytes.map(digit => below_twenty[digit - '0']).join(" ")
}

// A number that's too large to have a name is read digit by digit.
pub fn cardinal(digits: Str, region: Region) -> Text {
  require digits.bytes.all(byte => byte.is_digit())

  significant = digits.trim_start_chars("0")
  if significant.is_empty() { return "zero" }

  group_count = significant.size.ceil_div(3)
  if group_count > powers_of_thousand.size + 1 { return each_digit(significant) }

  var words = List<Text>()
  for power in reverse 0..group_count {
    end = significant.size - 3 * power
    group = significant[max(end - 3, 0)..end].to_int() else never
    if group >= 100 { words.push("{below_twenty[group / 100]} hundred") }
    if group % 100 > 0 {
      if region.says_and and (group >= 100 or (power == 0 and group_count > 1)) {
        words.push("and")
      }

      words.push(below_hundred(group % 100))
    }

    if group > 0 and power > 0 { words.push(powers_of_thousand[power - 1]) }
  }

  words.join(" ")
}

// Turns the words for a cardinal, such as "twenty-one", into those for its ordinal.
pub fn to_ordinal(words: Str) -> Text {
  irregular = [
    ("one", "first"),
    ("two", "second"),
    ("three", "third"),
    ("five", "fifth"),
    ("eight", "eighth"),
    ("nine", "ninth"),
    ("twelve", "twelfth"),
    ("ty", "tieth"),
  ]

  for (ending, ordinal) in irregular {
    if words.strip_suffix(ending) is some(stem) { return "{stem}{ordinal}" }
  }

  "{words}th"
}

// Turns "nineteen ninety" into "nineteen nineties".
pub fn to_plural(words: Str) -> Text {
  if words.strip_suffix("y") is some(stem) { return "{stem}ies" }
  if words.ends_with("x") { "{words}es" } else { "{words}s" }
}

pub fn year(n: Year, region: Region) -> Text {
  if n % 1000 < 10 { return cardinal("{n}", region) }
  century = below_hundred(n / 100)
  if n % 100 == 0 { "{century} hundred" } else { "{century} {digit_pair(n % 100)}" }
}
