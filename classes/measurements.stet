// An amount and its unit, such as "5 km/h" or "3/4 in."

import ./amounts { Quantity }
import ./plurals
import ./reading { Reading, is_sound }
import ./settings { Settings }
import ./streets
import ../region { Region }
import ../text/context { is_one_of }
import ../text/cursor { Cursor }
import ../text/glossary { Glossary }
import ../words/units { Unit }

pub type Measure { quantity: Quantity, unit: Unit, rate: Text, is_hyphenated: Bool }

pub fn read(start: Cursor, settings: Settings) -> Reading? {
  claim is_sound(result, start)

  var cursor = copy start
  measure = try eat(edit cursor, settings)
  if cursor.peek(-1).shape is :letters { context.eat_inner_period(edit cursor) }
  context.leave_last_period(edit cursor, start)
  Reading(:measurement, measure.words(context.is_modifier(start, cursor)), cursor)
}

// With `is_hinted`, the "in" of "5 in" is a unit whatever follows it.
pub fn eat(edit cursor: Cursor, settings: Settings, is_hinted: Bool = false) -> Measure? {
  claim cursor.is_from(old cursor)

  start = copy cursor
  var quantity = try amounts.eat_quantity(edit cursor, settings.region)
  if amounts.eat_scale_words(edit cursor) is some(scale) {
    quantity.words.add(" {scale}")
    quantity.count = :many
  }

  is_hyphenated = cursor.peek().text == "-"
  unit = try eat_unit_of(edit cursor, start, settings, is_hinted)
  Measure { quantity, unit, rate: eat_rate(edit cursor, settings.units), is_hyphenated }
}

pub fn Measure.words(self, is_modifier: Bool) -> Text {
  name = if @is_hyphenated or is_modifier {
    @unit.singular
  } else {
    @quantity.count.noun(@unit.singular, @unit.plural)
  }

  "{@quantity.words} {name}{@rate}"
}

// Whether the number between two cursors has a unit.
pub fn has_unit(start: Cursor, end: Cursor, settings: Settings) -> Bool {
  var cursor = copy end
  eat_unit_of(edit cursor, start, settings, is_hinted: false) is not none and cursor.is_at_break()
}

// Reads the unit of the number that starts at `amount`, with the hyphen or the gap before it.
fn eat_unit_of(edit cursor: Cursor, amount: Cursor, settings: Settings, is_hinted: Bool) -> Unit? {
  claim cursor.is_from(old cursor)

  if not eat_link_to_unit(edit cursor, amount, settings, is_hinted) { return none }
  eat_unit(
    edit cursor,
    settings.units,
    end => is_hinted or not is_after_compound_letter(end, settings),
  )
}

// Moves past the hyphen or the gap after a number, and returns whether a unit may come next.
fn eat_link_to_unit(
  edit cursor: Cursor,
  amount: Cursor,
  settings: Settings,
  is_hinted: Bool,
) -> Bool {
  claim cursor.is_from(old cursor)

  if not cursor.eat("-") { _ = cursor.eat_gap() }
  if not is_hinted and is_preposition(cursor, amount) { return false }
  streets.letter_role(cursor, settings) is none
}

// A long chain isn't searched to its end from each of its letters.
const most_letters_ahead = 8

// Whether the cursor is just past the lone capital of " L-shaped" or " W-2", and not that of
// " V-12 V". In " W-2 W-4", the last letter settles the first.
fn is_after_compound_letter(end: Cursor, settings: Settings) -> Bool {
  var cursor = copy end
  for _ in 0..most_letters_ahead {
    letter = cursor.peek(-1)
    is_lone =
      cursor.peek(-2).shape is :gap and letter.is_capitalized() and letter.text.char_count() == 1
    if not is_lone or not cursor.peek().is_any_hyphen() { return false }
    cursor.advance()
    if cursor.peek().shape is :letters { return true }
    if cursor.peek().shape is not :digits { return false }
    if not eat_number_with_unit(edit cursor, settings) { return true }
  }

  false
}

// Reads "12 V" or "12 volts", but not the "2s" of "W-2s".
fn eat_number_with_unit(edit cursor: Cursor, settings: Settings) -> Bool {
  amount = copy cursor
  if plurals.read(amount, settings.region) is not none { return false }
  if amounts.eat_quantity(edit cursor, settings.region) is none { return false }
  _ = amounts.eat_scale_words(edit cursor)
  word = context.next(cursor)
  (context.is_plural_noun(word) and settings.unit_plurals.has(word.text))
    or (eat_link_to_unit(edit cursor, amount, settings, is_hinted: false)
      and eat_unit(edit cursor, settings.units, _ => true) is not none)
}

// Whether the cursor is at the "in" of "5 in the morning", and not that of "5 in long".
fn is_preposition(cursor: Cursor, amount: Cursor) -> Bool {
  if cursor.peek().text != "in" or cursor.peek(-1).shape is :digits { return false }
  (before, after) = (context.previous(amount).text, context.next(cursor.moved(1)))

  // This is "400 in long-term care", but not "a 5 in long-handled brush".
  is_before_compound = cursor.peek(3).is_any_hyphen() and cursor.peek(4).shape is :letters
  if cursor.peek(-1).shape is :gap and after.shape is :letters and is_before_compound {
    if not is_one_of(before, "a an") and not follows_feet(amount) { return true }
  }

  if is_one_of(after.text, "long wide tall high deep thick") {
    // The adjective in "20 in high school" has a noun of its own, unlike that in "a 5 in long
    // nail".
    var rest = cursor.moved(1)
    _ = rest.eat_gap() and rest.eat(after.text)
    noun = context.next(rest)
    has_noun = noun.shape is :letters and noun.text != "x" and not context.is_small_word(noun.text)
    return has_noun and not is_one_of(before, "a an ft")
  }

  is_inch = is_one_of(after.text, ". ) ² ³ × x") or (before == "ft" and not after.is_alphanumeric())
  not is_inch
}

// Whether the cursor comes after "5 ft", "5 ft.", "5 feet" or "5′".
fn follows_feet(start: Cursor) -> Bool {
  back = if start.peek(-1).shape is :gap { -2 } else { -1 }
  (last, before) = (start.peek(back), start.peek(back - 1))
  is_one_of(last.text, "ft foot feet")
    or (last.text == "." and before.text == "ft")
    or (last.text is "'" | "’" | "′" and before.shape is :digits)
}

// Reads a unit with its power, as in "sq ft" or "m³". `may_end` judges where its own form ends.
fn eat_unit(edit cursor: Cursor, units: Glossary<Unit>, may_end: fn(Cursor) -> Bool) -> Unit? {
  claim cursor.is_from(old cursor)

  prefix = cursor.attempt((edit next) => eat_power_prefix(edit next))
  unit = try units.eat(edit cursor, (_, end) => may_end(end))
  power = prefix else cursor.attempt((edit next) => eat_exponent(edit next)) else return unit
  if unit.singular == "second" {
    Unit { ..unit, singular: "second {power.after}", plural: "seconds {power.after}" }
  } else {
    Unit { ..unit, singular: "{power.name} {unit.singular}", plural: "{power.name} {unit.plural}" }
  }
}

table Power | after: Str {
  square    | "squared"
  cubic     | "cubed"
}

fn eat_power_prefix(edit cursor: Cursor) -> Power? {
  power: Power = if cursor.eat("sq") {
    :square
  } else if cursor.eat("cu") {
    :cubic
  } else {
    return none
  }

  _ = cursor.eat(".")
  _ = cursor.eat_gap()
  power
}

fn eat_exponent(edit cursor: Cursor) -> Power? {
  // The superscript in "5%²" is a footnote.
  if cursor.peek(-1).text == "%" and cursor.peek().text != "^" { return none }

  // A plain digit is a power in "m2", but not in "1h2" or "5°2".
  takes_digit = is_one_of(cursor.peek(-1).text, "mm cm m km in ft yd mi s")
  if (cursor.eat("^") or takes_digit) and cursor.eat_any(["2", "3"]) or cursor.eat_any(["²", "³"]) {
    if cursor.peek(-1).text is "2" | "²" { :square } else { :cubic }
  } else {
    none
  }
}

// Reads "/kg/day" as " per kilogram per day". Returns nothing if there's no rate.
pub fn eat_rate(edit cursor: Cursor, units: Glossary<Unit>) -> Text {
  claim cursor.is_from(old cursor)

  var words = ""
  while cursor.attempt((edit next) => eat_divisor(edit next, units)) is some(name) {
    decreases cursor.pieces.size - cursor.index

    words.add(" per {name}")
  }

  words
}

fn eat_divisor(edit cursor: Cursor, units: Glossary<Unit>) -> Text? {
  claim cursor.is_from(old cursor)
  claim if result is not none { cursor.index > old cursor.index }

  if not cursor.eat("/") { return none }
  if cursor.attempt((edit next) => eat_unit(edit next, units, _ => true)) is some(unit) {
    return unit.singular
  }

  word = cursor.peek()
  if word.is_lower_case() and cursor.eat(word.text) { word.text } else { none }
}

// Reads a height such as 5'11".
pub fn read_feet_and_inches(start: Cursor, region: Region) -> Reading? {
  claim is_sound(result, start)

  var cursor = copy start
  feet = try amounts.eat_quantity(edit cursor, region)
  if not cursor.eat_any(["'", "’", "′"]) { return none }
  _ = cursor.eat_gap()
  inches = try amounts.eat_quantity(edit cursor, region)
  if not cursor.eat_any(["\"", "”", "\u{2033}"]) { return none }

  foot = if feet.count is :one { "foot" } else { "feet" }
  inch = if inches.count is :many { "inches" } else { "inch" }
  Reading(:measurement, "{feet.words} {foot} {inches.words} {inch}", cursor)
}
