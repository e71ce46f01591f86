// Roman numerals after a label or a ruler, as in "Chapter IV" and "Henry VIII".

part pronouns

import ./dates
import ./reading { Reading, is_sound }
import ./settings { Settings }
import ./side_by_side
import ../speech { Kind }
import ../text/context { is_name, is_one_of }
import ../text/cursor { Cursor }
import ../text/pieces { Piece, without_possessive }
import ../text/roman
import ../words/characters
import ../words/numbers { BelowHundred }

const labels = "act article book chapter class part phase scene section stage title type volume"

const rulers = """
  Alexander Benedict Catherine Charles Edward Elizabeth George Henry James John Leo Louis Mary
  Napoleon Paul Philip Pius Richard William
  """

const titles = "King Queen Pope Emperor"

// The words that call for a numeral, such as "World War", "King Olav" or "Henry".
data Lead { kind: LeadKind, start: Cursor }
type LeadKind = label | titled_name | bare_name

pub fn read(start: Cursor, settings: Settings) -> Reading? {
  claim is_sound(result, start)

  written = without_possessive(start.peek().text)
  value = try value_of(written)
  lead = try lead_before(start)
  end = start.moved(1)
  has_possessive = written != start.peek().text
  is_lone = start.peek().text.size == 1
  if is_joined_to_another(end) or (is_lone and is_letter(lead, end)) { return none }
  if written == "I" and may_be_pronoun(lead, end) { return none }

  kind: Kind = if lead.kind is :label { :number } else { :ordinal }
  if is_missing_day(written, kind, start, settings) {
    return Reading { ..Reading(:spelled, characters.spell(written), end), has_possessive }
  }

  var words = numbers.below_hundred(value)
  if kind is :ordinal {
    words = "the {numbers.to_ordinal(words)}"
  } else if not has_possessive and runs_on(words, end) {
    words.add(",")
  }

  Reading { ..Reading(kind, words, end), has_possessive }
}

// Only the numerals below XC are read, and a lone L is likelier to be a letter.
fn value_of(written: Str) -> BelowHundred? {
  if not is_in_roman_capitals(written) or written == "L" { return none }
  value = try (try roman.to_digits(written)).to_int()
  if 1 <= value < 90 { value } else { none }
}

fn is_in_roman_capitals(text: Str) -> Bool {
  not text.is_empty() and text.bytes.all(byte => byte is 'I' | 'V' | 'X' | 'L' | 'C')
}

fn lead_before(start: Cursor) -> Lead? {
  last = try previous_word_start(start)
  word = last.peek()
  if is_one_of(word.text, labels) { return Lead { kind: :label, start: last } }

  if previous_word_start(last) is some(first) {
    pair = "{first.peek().text} {word.text}".lower_ascii()
    if pair is "world war" | "super bowl" { return Lead { kind: :label, start: first } }

    has_title = first.peek().is_capitalized() and is_one_of(first.peek().text, titles)
    if has_title and is_name(word) and without_possessive(word.text) == word.text {
      return Lead { kind: :titled_name, start: first }
    }
  }

  is_ruler = word.is_capitalized() and is_one_of(word.text, rulers)
  if is_ruler { Lead { kind: :bare_name, start: last } } else { none }
}

// Returns the start of the word that has only a space between it and the cursor.
fn previous_word_start(start: Cursor) -> Cursor? {
  if start.peek(-1).shape is not :gap or start.peek(-2).shape is not :letters { return none }
  word = start.moved(-2)
  if word.starts_token() { word } else { none }
}

// Whether the numeral before the cursor is the first of "II/III", "II - III" or "I/IIa".
fn is_joined_to_another(end: Cursor) -> Bool {
  var cursor = copy end
  starts_line = cursor.peek().has_line_feed()
  _ = cursor.eat_gap()
  if starts_line or not cursor.eat_any(["-", "–", "—", "--", "/"]) { return false }
  _ = cursor.eat_gap()

  // "World War II—I was there" has the pronoun.
  other = without_possessive(cursor.peek().text)
  if other == "I" {
    return cursor.index == end.index + 1 and end.peek().text is "-" | "–" | "/"
  }

  last = other.last_bytes(1)
  is_in_roman_capitals(if is_one_of(last, "a b c") { other.trim_suffix(last) } else { other })
}

// Whether a lone I, V or X is just a letter.
fn is_letter(lead: Lead, end: Cursor) -> Bool {
  starts_word_or_code(end) or (lead.kind is :bare_name and is_after_middle_initial(end))
}

// Whether the letter before the cursor starts a word or a code, such as "X-ray" or "V-8".
fn starts_word_or_code(end: Cursor) -> Bool {
  rest = end.peek(1)
  end.peek().text == "-"
    and (rest.shape is :digits or is_one_of(rest.text, "axis men neck rated ray rayed rays shaped"))
}

// Whether the letter before the cursor is like that of "John V. Smith" or "John V. A. Smith".
fn is_after_middle_initial(end: Cursor) -> Bool {
  var cursor = copy end
  if not cursor.eat(".") or not cursor.eat_gap() { return false }
  is_name(cursor.peek()) or (cursor.peek().text is "A" | "I" and cursor.peek(1).text == ".")
}

// Whether what follows would be heard as more of a numeral's words. Digits may go on, as in "2
// million" or "a 20 second delay", so the comma that parts any two numbers isn't enough here.
fn runs_on(words: Str, end: Cursor) -> Bool {
  var cursor = copy end
  has_hyphen = cursor.eat_dash()
  if not has_hyphen and not cursor.eat_gap() { return false }

  next = cursor.peek()
  word = next.text.lower_ascii()
  if numbers.powers_of_thousand.has(word) or word is "hundred" | "dozen" | "lakh" | "crore" {
    return true
  }

  if word == "point" {
    decimals = cursor.peek(2)
    return decimals.shape is :digits or numbers.is_number_word(decimals.text.lower_ascii())
  }

  ending = side_by_side.ending_of(:number, words) else return false
  ending is :tens
    and if next.shape is :digits { has_hyphen } else { ending.runs_into(:number, word) }
}

// Writes a numeral in digits that sound as it does, if it's a day that some month lacks. Any ending
// will do for a day.
pub fn as_late_day(written: Str, kind: Kind) -> Text? {
  value = try value_of(written)
  if value < 29 { return none }
  if kind is :ordinal { "the {value}th" } else { "{value}" }
}

// As in " day of the month of Feb., in the year 2023", with some to spare.
const most_pieces_after_day = 32

// Whether the numeral would be heard as a day that isn't on the calendar, as in "Louis XXXI of
// June". The rules for dates judge its neighbors, with digits in its place.
fn is_missing_day(written: Str, kind: Kind, start: Cursor, settings: Settings) -> Bool {
  require not start.is_at_end()

  day = as_late_day(written, kind) else return false

  // A possessive parts the day from a month after it, but mustn't hide the day's ending.
  possessive = if start.peek().text == written { "" } else { " 's" }
  last = start.at(min(start.index + most_pieces_after_day, start.pieces.size))
  text = "{start.peek(-2).text} {day}{possessive}{start.moved(1).text_until(last)}"
  all = pieces.split(text)
  at = all.find_where(piece => piece.shape is :digits) else return false

  // The name may be the month, as in "Queen June XXXI".
  [0, at].any(from => dates.missing_days(Cursor.new(all).at(from), settings).has(at))
}
