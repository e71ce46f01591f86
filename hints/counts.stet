// Hinted numbers, ordinals and years. Each `span` is a cursor at the start of the hinted text
// alone.

import ../classes/amounts
import ../classes/numbers { ordinal_suffix }
import ../region { Region }
import ../text/context { is_one_of }
import ../text/cursor { Cursor }
import ../text/roman
import ../words/numbers as number_words { Year }

const most_digits = 36

pub fn number(span: Cursor, region: Region) -> Text? {
  if roman_digits(span) is some(digits) { return number_words.cardinal(digits, region) }

  var cursor = copy span
  label = if cursor.eat("#") { "number " } else { "" }
  sign = amounts.eat_sign(edit cursor)
  count = try amounts.eat_number(edit cursor, region)
  if count.whole.trim_start_chars("0").size + count.decimals.size > most_digits { return none }

  var words = "{label}{sign}{count.words(region)}"
  if eat_scale(edit cursor) is some(scale) { words.add(" {scale}") }
  if cursor.is_at_end() { words } else { none }
}

// The other letters, as in "5b", are scales only in a price.
fn eat_scale(edit cursor: Cursor) -> Text? {
  if cursor.peek().text is "k" | "K" | "m" | "M" | "bn" {
    amounts.eat_scale_letters(edit cursor)
  } else {
    amounts.eat_scale_words(edit cursor)
  }
}

// `start` is where the span starts in the whole text.
pub fn ordinal(span: Cursor, start: Cursor, region: Region) -> Text? {
  words = number_words.to_ordinal(number_words.cardinal(try ordinal_digits(span, region), region))
  before = start.peek(if start.peek(-1).is_blank() { -2 } else { -1 })
  needs_article = span.peek().shape is :letters and not is_one_of(before.text, "the")
  if needs_article { "the {words}" } else { words }
}

pub fn ordinal_digits(span: Cursor, region: Region) -> Text? {
  if roman_digits(span) is some(digits) { return digits }

  var cursor = copy span
  count = try amounts.eat_number(edit cursor, region)
  _ = cursor.eat_any_case(ordinal_suffix(count.whole))
  if cursor.is_at_end() and count.decimals.is_empty() { count.whole } else { none }
}

pub fn year(span: Cursor) -> Year? {
  var cursor = copy span
  digits: Text = roman_digits(span) else try cursor.eat_digits()
  value = try digits.to_int()
  if span.pieces.size == 1 and digits.size == 4 and 1000 <= value <= 2999 { value } else { none }
}

fn roman_digits(span: Cursor) -> Text? {
  if span.pieces.size == 1 { roman.to_digits(span.peek().text) } else { none }
}
