// The amounts that numbers, measurements and money share. A function here that returns none may
// have moved its cursor.

import ./dates
import ./fractions { Fraction }
import ../region { Region }
import ../text/context { is_one_of }
import ../text/cursor { Cursor }
import ../text/pieces { are_digits }
import ../words/numbers

// The digits on each side of the decimal mark. Either side may be empty.
pub type Number {
  pub readonly whole: Text,
  pub readonly decimals: Text = "",
  is_grouped: Bool = false,
}
  claim are_digits(@whole) and are_digits(@decimals)

pub fn Number.whole_part(self) -> Number { Number { whole: @whole } }

pub fn Number.is_plain_integer(self) -> Bool { @decimals.is_empty() and not @is_grouped }

pub fn Number.count(self) -> Count {
  if @whole == "1" and @decimals.is_empty() { :one } else { :many }
}

pub fn Number.has_leading_zero(self) -> Bool { @whole.size > 1 and @whole.starts_with("0") }

pub fn Number.words(self, region: Region) -> Text {
  if @decimals.is_empty() { return numbers.cardinal(@whole, region) }
  fractional = "point {numbers.each_digit(@decimals)}"
  if @whole.is_empty() { fractional } else { "{numbers.cardinal(@whole, region)} {fractional}" }
}

pub fn eat_number(edit cursor: Cursor, region: Region) -> Number? {
  claim cursor.is_from(old cursor)

  // The period in "No.5" or "(no).5" isn't a decimal point.
  if cursor.peek().shape is not :digits {
    if cursor.peek().text != region.decimal_mark.written { return none }
    if context.follows_closer(cursor) { return none }
  }

  var number = Number { whole: cursor.eat_digits() else "" }
  if 1 <= number.whole.size <= 3 and not number.whole.starts_with("0") {
    if cursor.attempt((edit next) => eat_groups(edit next, region)) is some(digits) {
      number.whole.add(digits)
      number.is_grouped = true
    }
  }

  if cursor.peek(1).shape is :digits and cursor.eat(region.decimal_mark.written) {
    number.decimals = try cursor.eat_digits()
  }

  if number.whole.is_empty() and number.decimals.is_empty() { none } else { number }
}

// Reads the groups that follow a number's first digits. They have three digits each, or in the
// Indian style, two in all but the last.
fn eat_groups(edit cursor: Cursor, region: Region) -> Text? {
  claim if result is some(found) { are_digits(found) }

  var digits = "", sizes = List<Size>()
  is_spaced = cursor.peek().is_in_number
  while cursor.peek(1).shape is :digits and eat_group_separator(edit cursor, is_spaced, region) {
    group = try cursor.eat_digits()
    digits.add(group)
    sizes.push(group.size)
  }

  last = try sizes.pop()
  is_even = sizes.all(size => size == 3) or sizes.all(size => size == 2)
  if last == 3 and is_even { digits } else { none }
}

fn eat_group_separator(edit cursor: Cursor, is_spaced: Bool, region: Region) -> Bool {
  claim cursor.is_from(old cursor)
  claim if result { cursor.index > old cursor.index }

  if is_spaced { return cursor.peek().is_in_number and cursor.eat_gap() }
  cursor.eat(region.decimal_mark.group_separator)
}

// Returns the words for a leading sign with a space after them, or nothing if there's no sign. The
// hyphen in "F-16" isn't one.
pub fn eat_sign(edit cursor: Cursor) -> Text {
  if not minus_signs.has(cursor.peek().text) or not may_start_sign(cursor) { return "" }
  cursor.advance()
  "minus "
}

pub const minus_signs: [Str] = ["-", "−", "–"]

const marks_before_sign = "( [ \{ = < > <= >= != ≤ ≥ ≠ ~ ≈ × ÷ * ^ : ; , | “ ‘ – —"

fn may_start_sign(cursor: Cursor) -> Bool {
  before = cursor.peek(-1)

  // The en dash in "10 –15" is a range's, with a stray space.
  if cursor.peek().text == "–" and before.text == " " and cursor.peek(-2).shape is :digits {
    return false
  }

  before.is_blank()
    or is_one_of(before.text, marks_before_sign)
    or (before.text == "/" and cursor.peek(-2).text == "+")
    or (context.is_paired_mark(before.text) and not context.follows_closer(cursor))
}

// How an amount goes with a unit: "one inch", "three quarters of an inch" or "two inches".
pub type Count = one | part | many

pub fn Count.noun(self, singular: Str, plural: Str) -> Text {
  match self {
    :one => singular
    :part => "of {article(singular)} {singular}"
    :many => plural
  }
}

fn article(noun: Str) -> Text {
  word = noun.lower_ascii()
  has_vowel_sound = word.first_bytes(1) is "a" | "e" | "i" | "o" or word.starts_with("hour")
  if has_vowel_sound and not word.starts_with("eu") { "an" } else { "a" }
}

// An amount, or a range of two, with its sign.
pub data Quantity { words: Text, count: Count, has_fraction: Bool = false }

pub fn eat_quantity(edit cursor: Cursor, region: Region) -> Quantity? {
  claim cursor.is_from(old cursor)

  sign = eat_sign(edit cursor)
  first = try eat_amount(edit cursor, region)
  second = cursor.attempt((edit next) => {
    // "1/2-1" is a range, but "3/4-2024" isn't.
    if not next.eat_dash() or (first.has_fraction and next.peek().text.size > 3) { return none }
    eat_amount(edit next, region)
  })

  last = second else return Quantity { ..first, words: sign + first.words }
  Quantity {
    words: "{sign}{first.words} to {last.words}",
    count: if last.count is :part { :part } else { :many },
    has_fraction: first.has_fraction or last.has_fraction,
  }
}

pub fn eat_amount(edit cursor: Cursor, region: Region) -> Quantity? {
  if cursor.attempt((edit next) => fractions.eat(edit next)) is some(fraction) {
    count: Count = if fraction.is_proper() { :part } else { :many }
    return Quantity { words: fraction.words(region), count, has_fraction: true }
  }

  number = try eat_number(edit cursor, region)
  if number.has_leading_zero() { return none }
  if cursor.attempt((edit next) => eat_added_fraction(edit next, number)) is some(fraction) {
    words = "{number.words(region)} {fraction.words_after(number.whole, region)}"
    return Quantity { words, count: :many, has_fraction: true }
  }

  Quantity { words: number.words(region), count: number.count() }
}

// Reads the end of "1 1/2", "1-1/2" or "1½".
fn eat_added_fraction(edit cursor: Cursor, whole: Number) -> Fraction? {
  if not whole.is_plain_integer() or whole.whole.size > 3 { return none }
  _ = cursor.eat_any([" ", "\u{a0}", "-"])
  if dates.starts_slashed_days(cursor) { return none }
  fraction = try fractions.eat(edit cursor)

  // In "5 1/2/2024" and "5 1/2-4/2024", what follows the 5 is a date.
  has_third_field = (cursor.peek().text == "/" and cursor.peek(1).shape is :digits)
    or dates.is_at_last_day_and_year(cursor)
  if fraction.is_proper() and not has_third_field { fraction } else { none }
}

// Reads the words of "5 million", "5-million" or "5 hundred thousand".
pub fn eat_scale_words(edit cursor: Cursor) -> Text? {
  claim cursor.is_from(old cursor)

  var words = List<Text>()
  while cursor.attempt((edit next) => eat_scale_word(edit next)) is some(word) {
    decreases cursor.pieces.size - cursor.index

    words.push(word)
  }

  if words.is_empty() { none } else { words.join(" ") }
}

fn eat_scale_word(edit cursor: Cursor) -> Text? {
  if not cursor.eat_gap() and not cursor.eat("-") { return none }
  word = cursor.peek().text
  if is_one_of(word, "hundred thousand million billion trillion lakh crore") and cursor.eat(word) {
    word
  } else {
    none
  }
}

// Reads the letters of "$5bn".
pub fn eat_scale_letters(edit cursor: Cursor) -> Text? {
  scale = try scale_of(cursor.peek().text)
  cursor.advance()
  scale
}

table scale_of(letters: Str) -> Str? {
  "k" or "K"                 => "thousand"
  "m" or "M" or "mn" or "MM" => "million"
  "b" or "B" or "bn"         => "billion"
  "T" or "tn"                => "trillion"
  else                       => none
}
