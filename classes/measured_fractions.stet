// Whether digits such as "1/2" are a fraction of a measure, where they could also be a date, two
// days or the end of a price. Each of those gives way to different words, and a listener hears the
// difference: "$5 ½ price" has a fraction, and "on 12/24 and 1/2 price" has a date.

import ./amounts
import ./fractions
import ./measurements
import ./settings { Settings }
import ../text/context { is_one_of }
import ../text/cursor { Cursor }

// What the digits are if they aren't of a measure.
pub type Rival =
  | date_in_run       // "on 12/24 and 1/2"
  | days_after_month  // "June 1/2"
  | end_of_price      // "$5 1/2"

// Judges the number between two cursors, which ends in the fraction.
pub fn is_of_measure(start: Cursor, end: Cursor, rival: Rival, settings: Settings) -> Bool {
  var after = copy end
  _ = after.eat("-")
  is_before_portion_word(after) or match rival {
    :date_in_run => is_whole_measurement(start, settings)
    :days_after_month => is_common_before_singular(end, settings)
      or measurements.has_unit(start, end, settings)
      or is_before_scale(end)
      or is_before_unit_in_words(after, settings)
    :end_of_price => is_one_of(context.next(after).text, "off price")
      or measurements.has_unit(start, end, settings)
  }
}

// Every rival gives way to these few words. So do a short date that's in no run and two days before
// their month, though not across a hyphen.
pub fn is_before_portion_word(end: Cursor) -> Bool {
  is_one_of(context.next(end).text, "of cup cups inch mile teaspoon tablespoon pound")
}

// Whether the cursor is just past the fraction of "3/4 acre" or "3/4-inch". No short date is read
// there, in a run or out of one.
pub fn is_common_before_singular(end: Cursor, settings: Settings) -> Bool {
  if end.peek(-2).text != "/" or end.peek(-3).shape is not :digits { return false }
  var cursor = end.moved(-3)
  fraction = fractions.eat(edit cursor) else return false
  if not fraction.is_proper() or fraction.denominator is not 2 | 3 | 4 | 8 | 16 { return false }
  if cursor.peek().shape is not :gap and not cursor.peek().is_any_hyphen() { return false }
  cursor.advance()
  settings.unit_singulars.eat(edit cursor, (_, _) => true) is not none
}

// "1/2 lb" and "1/2 million lb" are, but "01/02 lb" isn't, since it has no amount.
fn is_whole_measurement(start: Cursor, settings: Settings) -> Bool {
  measurement = measurements.read(start, settings) else return false
  start.at(measurement.end).is_at_break()
}

fn is_before_scale(end: Cursor) -> Bool {
  var cursor = copy end
  amounts.eat_scale_words(edit cursor) is not none
}

// Finds a word such as "gallons", "gallon" or "dollars".
fn is_before_unit_in_words(end: Cursor, settings: Settings) -> Bool {
  word = context.next(end)
  word.is_lower_case() and ["", "s"].any(ending => settings.unit_plurals.has(word.text + ending))
}
