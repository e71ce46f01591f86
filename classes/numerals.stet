// Roman numerals after a label, as in "Chapter IV".

import ./reading { Reading, is_sound }
import ../text/context { is_one_of }
import ../text/cursor { Cursor }
import ../text/roman
import ../words/numbers { BelowHundred }

const labels = "act article book chapter class part phase scene section stage title type volume"

pub fn read(start: Cursor) -> Reading? {
  claim is_sound(result, start)

  written = start.peek().text
  value = try value_of(written)
  _ = try label_before(start)
  end = start.moved(1)
  if is_joined_to_another(end) or written == "I" or starts_compound(written, end) { return none }
  Reading(:number, numbers.below_hundred(value), end)
}

// Only the numerals below XC are read, and a lone L is likelier to be a letter.
fn value_of(written: Str) -> BelowHundred? {
  if not is_in_roman_capitals(written) or written == "L" { return none }
  value = try (try roman.to_digits(written)).to_int()
  if 1 <= value < 90 { value } else { none }
}

fn is_in_roman_capitals(text: Str) -> Bool {
  not text.is_empty() and text.bytes.all(byte => byte is 'I' | 'V' | 'X' | 'L' | 'C')
}

// Returns the start of the label that comes straight before the cursor.
fn label_before(start: Cursor) -> Cursor? {
  last = try word_before(start)
  if is_one_of(last.peek().text, labels) { return last }
  first = try word_before(last)
  pair = "{first.peek().text} {last.peek().text}".lower_ascii()
  if pair is "world war" | "super bowl" { first } else { none }
}

// Returns the start of the word that has only a space between it and the cursor.
fn word_before(start: Cursor) -> Cursor? {
  if start.peek(-1).shape is not :gap or start.peek(-2).shape is not :letters { return none }
  word = start.moved(-2)
  if word.starts_token() { word } else { none }
}

// Whether the numeral before the cursor is the first of "II/III", "II - III" or "I/IIa".
fn is_joined_to_another(end: Cursor) -> Bool {
  var cursor = copy end
  starts_line = cursor.peek().text.has('\n')
  _ = cursor.eat_gap()
  if starts_line or not cursor.eat_any(["-", "–", "—", "--", "/"]) { return false }
  _ = cursor.eat_gap()

  // "World War II—I was there" has the pronoun.
  other = cursor.peek().text
  if other == "I" {
    return cursor.index == end.index + 1 and end.peek().text is "-" | "–" | "/"
  }

  last = other.last_bytes(1)
  is_in_roman_capitals(if is_one_of(last, "a b c") { other.trim_suffix(last) } else { other })
}

// Whether a lone letter starts a word or a code, such as "X-ray" or "V-8".
fn starts_compound(written: Str, end: Cursor) -> Bool {
  rest = end.peek(1)
  written.size == 1
    and end.peek().text == "-"
    and (rest.shape is :digits or is_one_of(rest.text, "axis men neck rated ray rayed rays shaped"))
}
