// Numbers with only white space between them. "20 $5 bills" would be heard as 25 of them, so the
// first number's phrase ends in a comma.

import ../speech { Kind }
import ../words/numbers

// How a number's words end, which decides what a listener would take for more of it.
pub type Ending =
  | tens      // "twenty"
  | scale     // "one hundred"
  | decimals  // "one point five"
  | other

pub fn ending_of(kind: Kind, words: Str) -> Ending? {
  if kind is not :number | :year | :fraction | :date | :time { return none }
  (rest, last) = words.cut_last(' ')
  word = last else rest
  if numbers.from_twenty.has(word) { return :tens }
  if word == "hundred" or numbers.powers_of_thousand.has(word) { return :scale }
  if words.contains("point ") and value_of(word) is not none { :decimals } else { :other }
}

// Whether the next phrase would be heard as more of a number that ends this way.
pub fn Ending.runs_into(self, kind: Kind, words: Str) -> Bool {
  // These are nouns in "a 20 point lead" and "a 20 second delay".
  if kind is :word and words is "point" | "second" { return false }

  word = words.cut(' ').0.cut('-').0.lower_ascii()
  if word == "point" { return true }

  // A spelled token still has its digits.
  value = value_of(word) else word.to_int() else return false
  match self {
    :tens => 1 <= value <= 9
    :scale => value >= 1
    :decimals => value <= 9
    :other => false
  }
}

// The cardinals and ordinals that are a single word.
const values: Map<Text, Int> = Map.of_pairs(
  List.filled_by(100, n => n).filter(n => n < 20 or n % 10 == 0).flat_map(n => {
    word = numbers.below_hundred(n)
    [(numbers.to_ordinal(word), n), (copy word, n)]
  })
)

fn value_of(word: Str) -> Int? { values.get(word) }
