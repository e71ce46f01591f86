// An amount and its unit, such as "5 km/h" or "3/4 in."

part unit_lookalikes

import ./amounts { Quantity }
import ./plurals
import ./reading { Reading, is_sound }
import ./settings { Settings }
import ./streets
import ../region { Region }
import ../text/context { is_one_of }
import ../text/cursor { Cursor }
import ../text/glossary { Glossary }
import ../words/units { Unit }

pub type Measure { quantity: Quantity, unit: Unit, rate: Text, is_hyphenated: Bool }

pub fn read(start: Cursor, settings: Settings) -> Reading? {
  claim is_sound(result, start)

  var cursor = copy start
  measure = try eat_measure(
    edit cursor,
    settings,
    (edit next) => eat_likely_unit(edit next, start, settings),
  )
  if cursor.peek(-1).shape is :letters { context.eat_inner_period(edit cursor) }
  context.leave_last_period(edit cursor, start)
  Reading(:measurement, measure.words(context.is_modifier(start, cursor)), cursor)
}

// Reads what a caller says is a measurement, so it makes no guess that its unit is a word.
pub fn eat_hinted(edit cursor: Cursor, settings: Settings) -> Measure? {
  eat_measure(edit cursor, settings, (edit next) => {
    if eat_link_to_unit(edit next, settings) {
      eat_unit(edit next, settings.units, _ => true)
    } else {
      none
    }
  })
}

// `eat_its_unit` starts at the end of the amount.
fn eat_measure(
  edit cursor: Cursor,
  settings: Settings,
  eat_its_unit: fn(edit Cursor) -> Unit?,
) -> Measure? {
  claim cursor.is_from(old cursor)

  quantity = try eat_scaled_quantity(edit cursor, settings.region)
  is_hyphenated = cursor.peek().text == "-"
  unit = try eat_its_unit(edit cursor)
  Measure { quantity, unit, rate: eat_rate(edit cursor, settings.units), is_hyphenated }
}

fn eat_scaled_quantity(edit cursor: Cursor, region: Region) -> Quantity? {
  claim cursor.is_from(old cursor)

  var quantity = try amounts.eat_quantity(edit cursor, region)
  if amounts.eat_scale_words(edit cursor) is some(scale) {
    quantity.words.add(" {scale}")
    quantity.count = :many
  }

  quantity
}

pub fn Measure.words(self, is_modifier: Bool) -> Text {
  name = if @is_hyphenated or is_modifier {
    @unit.singular
  } else {
    @quantity.count.noun(@unit.singular, @unit.plural)
  }

  "{@quantity.words} {name}{@rate}"
}

// Whether the number between two cursors has a unit.
pub fn has_unit(start: Cursor, end: Cursor, settings: Settings) -> Bool {
  var cursor = copy end
  eat_likely_unit(edit cursor, start, settings) is not none and cursor.is_at_break()
}

// Moves past the hyphen or the gap after a number, and returns whether a unit may come next.
fn eat_link_to_unit(edit cursor: Cursor, settings: Settings) -> Bool {
  claim cursor.is_from(old cursor)

  if not cursor.eat("-") { _ = cursor.eat_gap() }
  streets.letter_role(cursor, settings) is none
}

// Reads a unit with its power, as in "sq ft" or "m³". `may_end` judges where its own form ends.
fn eat_unit(edit cursor: Cursor, units: Glossary<Unit>, may_end: fn(Cursor) -> Bool) -> Unit? {
  claim cursor.is_from(old cursor)

  prefix = cursor.attempt((edit next) => eat_power_prefix(edit next))
  unit = try units.eat(edit cursor, (_, end) => may_end(end))
  power = prefix else cursor.attempt((edit next) => eat_exponent(edit next)) else return unit
  if unit.singular == "second" {
    Unit { ..unit, singular: "second {power.after}", plural: "seconds {power.after}" }
  } else {
    Unit { ..unit, singular: "{power.name} {unit.singular}", plural: "{power.name} {unit.plural}" }
  }
}

table Power | after: Str {
  square    | "squared"
  cubic     | "cubed"
}

fn eat_power_prefix(edit cursor: Cursor) -> Power? {
  power: Power = if cursor.eat("sq") {
    :square
  } else if cursor.eat("cu") {
    :cubic
  } else {
    return none
  }

  _ = cursor.eat(".")
  _ = cursor.eat_gap()
  power
}

fn eat_exponent(edit cursor: Cursor) -> Power? {
  // The superscript in "5%²" is a footnote.
  if cursor.peek(-1).text == "%" and cursor.peek().text != "^" { return none }

  // A plain digit is a power in "m2", but not in "1h2" or "5°2".
  takes_digit = is_one_of(cursor.peek(-1).text, "mm cm m km in ft yd mi s")
  if (cursor.eat("^") or takes_digit) and cursor.eat_any(["2", "3"]) or cursor.eat_any(["²", "³"]) {
    if cursor.peek(-1).text is "2" | "²" { :square } else { :cubic }
  } else {
    none
  }
}

// Reads "/kg/day" as " per kilogram per day". Returns nothing if there's no rate.
pub fn eat_rate(edit cursor: Cursor, units: Glossary<Unit>) -> Text {
  claim cursor.is_from(old cursor)

  var words = ""
  while cursor.attempt((edit next) => eat_divisor(edit next, units)) is some(name) {
    decreases cursor.pieces.size - cursor.index

    words.add(" per {name}")
  }

  words
}

fn eat_divisor(edit cursor: Cursor, units: Glossary<Unit>) -> Text? {
  claim cursor.is_from(old cursor)
  claim if result is not none { cursor.index > old cursor.index }

  if not cursor.eat("/") { return none }
  if cursor.attempt((edit next) => eat_unit(edit next, units, _ => true)) is some(unit) {
    return unit.singular
  }

  word = cursor.peek()
  if word.is_lower_case() and cursor.eat(word.text) { word.text } else { none }
}

// Reads a height such as 5'11".
pub fn read_feet_and_inches(start: Cursor, region: Region) -> Reading? {
  claim is_sound(result, start)

  var cursor = copy start
  feet = try amounts.eat_quantity(edit cursor, region)
  if not cursor.eat_any(["'", "’", "′"]) { return none }
  _ = cursor.eat_gap()
  inches = try amounts.eat_quantity(edit cursor, region)
  if not cursor.eat_any(["\"", "”", "\u{2033}"]) { return none }

  foot = if feet.count is :one { "foot" } else { "feet" }
  inch = if inches.count is :many { "inches" } else { "inch" }
  Reading(:measurement, "{feet.words} {foot} {inches.words} {inch}", cursor)
}
