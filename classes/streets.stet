// The lone letter in an address, such as "100 W. Main St." or "1600 L St.", which is never a unit.

import ./abbreviations
import ./numbers
import ./reading { Reading }
import ./settings { Settings }
import ../speech { is_numeral }
import ../text/context { is_one_of }
import ../text/cursor { Cursor }

const kinds = "Street Avenue Road Boulevard Drive"
const most_name_words = 3

pub type Role = before_name | name

// Returns what the letter at `start` is to its street, or none if it isn't in an address.
pub fn letter_role(start: Cursor, settings: Settings) -> Role? {
  letter = start.peek()
  if letter.text.size != 1 or not letter.is_capitalized() or not follows_number(start) {
    return none
  }

  var cursor = start.moved(1)
  has_period = cursor.eat(".")
  if not cursor.eat_gap() and not has_period { return none }
  if is_street(cursor, settings) { return :before_name }
  if is_short_kind(cursor, settings) { return :name }

  // In "It draws 60 W. Drive carefully", the period ends a sentence.
  if not is_kind(cursor, settings) { return none }
  after = context.next(cursor.moved(1))
  is_new_sentence =
    has_period and after.is_lower_case() and not context.is_function_word(after.text)
  if is_new_sentence { none } else { :name }
}

// Reads the "W." of "100 W. Main St."
pub fn read_direction(start: Cursor, settings: Settings) -> Reading? {
  direction = try direction_named(start.peek().text)
  if letter_role(start, settings) != :before_name { return none }
  var end = start.moved(1)
  _ = end.eat(".")
  Reading(:abbreviation, direction, end)
}

table direction_named(letter: Str) -> Str? {
  "N"  => "North"
  "S"  => "South"
  "E"  => "East"
  "W"  => "West"
  else => none
}

fn follows_number(start: Cursor) -> Bool {
  start.peek(-1).shape is :gap and start.peek(-2).text.char_list().any(is_numeral)
}

// Whether the cursor is at a street's name, with its kind after it.
fn is_street(start: Cursor, settings: Settings) -> Bool {
  if numbers.read_ordinal(start, settings.region) is some(ordinal) {
    var end = start.at(ordinal.end)
    return end.eat_gap() and is_kind(end, settings)
  }

  var cursor = copy start
  for _ in 0..most_name_words {
    if not eat_name_word(edit cursor, settings) or not cursor.eat_gap() { return false }
    if is_kind(cursor, settings) { return true }
  }

  false
}

// Reads a word such as "Main", "Wilkes-Barre", "Mt." or "F."
fn eat_name_word(edit cursor: Cursor, settings: Settings) -> Bool {
  word = cursor.peek()
  if not word.is_capitalized() or is_short_kind(cursor, settings) { return false }
  is_shortened =
    word.text.size == 1 or abbreviations.read(cursor, settings.abbreviations) is not none
  cursor.advance()
  if is_shortened { _ = cursor.eat(".") }
  while cursor.peek(1).shape is :letters and cursor.eat("-") { cursor.advance() }
  true
}

fn is_kind(start: Cursor, settings: Settings) -> Bool {
  word = start.peek()
  (word.is_capitalized() and is_one_of(word.text, kinds)) or is_short_kind(start, settings)
}

// "Dr." is a kind of street only where it's read as "Drive".
fn is_short_kind(start: Cursor, settings: Settings) -> Bool {
  abbreviations.read(start, settings.abbreviations) is some(found) and is_one_of(found.words, kinds)
}
