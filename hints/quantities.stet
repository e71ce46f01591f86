// Hinted fractions, measurements and durations. Each `span` is a cursor at the start of the hinted
// text alone.

import ../classes/amounts
import ../classes/fractions
import ../classes/measurements
import ../classes/settings { Settings }
import ../region { Region }
import ../text/cursor { Cursor }
import ../words/numbers

// Without a hint, "03/04" and "1000 1/2" are likelier to be something else, but here they aren't.
pub fn fraction(span: Cursor, region: Region) -> Text? {
  var cursor = copy span
  sign = amounts.eat_sign(edit cursor)
  if last_fraction(cursor, none, region) is some(words) { return sign + words }

  whole = try eat_whole(edit cursor, region)
  _ = cursor.eat_gap() or cursor.eat("-")
  "{sign}{numbers.cardinal(whole, region)} {try last_fraction(cursor, whole, region)}"
}

// Reads a fraction that ends the span, and that may follow a whole number.
fn last_fraction(start: Cursor, whole: Text?, region: Region) -> Text? {
  var cursor = copy start
  var found = cursor.attempt((edit next) => fractions.eat(edit next))
  if found is none or not cursor.is_at_end() {
    (above, below) = try last_terms(start, region)
    found = fractions.of_digits(above, below)

    // Terms this large have no name as a fraction.
    if found is none {
      words = "{numbers.cardinal(above, region)} over {numbers.cardinal(below, region)}"
      return if whole is none { words } else { "plus {words}" }
    }
  }

  part = try found
  if whole is some(digits) { part.words_after(digits, region) } else { part.words(region) }
}

// Returns the digits above and below the slash of a fraction that ends the span.
fn last_terms(start: Cursor, region: Region) -> (Text, Text)? {
  var cursor = copy start
  above = try eat_whole(edit cursor, region)
  if not cursor.eat_any(["/", "\u{2044}"]) { return none }
  below = try eat_whole(edit cursor, region)
  if cursor.is_at_end() { (above, below) } else { none }
}

fn eat_whole(edit cursor: Cursor, region: Region) -> Text? {
  // With a no-break space, "1 100/200" is still a mixed number.
  if cursor.peek(3).text is "/" | "\u{2044}" and cursor.peek(1).shape is :gap {
    return try cursor.eat_digits()
  }

  number = try amounts.eat_number(edit cursor, region)
  if number.decimals.is_empty() { number.whole } else { none }
}

// Reads "5 kg", "5kg-10kg" or 5'11".
pub fn measurement(span: Cursor, is_modifier: Bool, settings: Settings) -> Text? {
  height = measurements.read_feet_and_inches(span, settings.region)
  if height is some(reading) and reading.end == span.pieces.size { return reading.words }

  var cursor = copy span
  first = try measurements.eat_hinted(edit cursor, settings)
  words = if cursor.eat_dash() {
    last = try measurements.eat_hinted(edit cursor, settings)
    "{first.words(is_modifier: false)} to {last.words(is_modifier: false)}"
  } else {
    first.words(is_modifier)
  }

  if cursor.peek(-1).shape is :letters { _ = cursor.eat(".") }
  if cursor.is_at_end() { words } else { none }
}

pub fn duration(span: Cursor, region: Region) -> Text? {
  var cursor = copy span
  var fields: List<Text> = [try cursor.eat_digits()]
  while cursor.eat(":") {
    digits = try cursor.eat_digits()
    if digits.size != 2 or digits >= "60" { return none }
    fields.push(digits)
  }

  if not cursor.is_at_end() or fields.size is not 2 | 3 { return none }

  var parts = List<Text>()
  for i, unit in ["hour", "minute", "second"].last_items(fields.size) {
    count = numbers.cardinal(fields[i], region)
    if count != "zero" {
      parts.push("{count} {unit}{if count == "one" { "" } else { "s" }}")
    }
  }

  last = parts.pop() else return "zero seconds"
  if parts.is_empty() { last } else { "{parts.join(", ")} and {last}" }
}
