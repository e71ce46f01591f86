// Years and decades. "1984" is a year or a count, depending on the words around it.

import ./plurals
import ./reading { Reading, is_sound }
import ./settings { Settings }
import ../region { Region }
import ../text/context { is_one_of }
import ../text/cursor { Cursor }
import ../text/runs
import ../words/numbers { Year }

pub fn eat_year(edit cursor: Cursor) -> Year? { Year.of(try cursor.eat_int(4, 4)) }

// The years that need no word such as "in" or "BC" to show that they are years.
const first_usual = 1500
const last_usual = 2199

pub fn is_usual(year: Year) -> Bool { first_usual <= year <= last_usual }

pub fn read(start: Cursor, settings: Settings) -> Reading? {
  claim is_sound(result, start)

  region = settings.region
  var cursor = copy start
  year = try eat_year(edit cursor)
  last = cursor.attempt((edit next) => eat_last_year(edit next, year, region))
  if not is_year_here(year, start, cursor, settings) { return none }
  first = numbers.year(year, region)
  Reading(:year, if last is some(words) { "{first} to {words}" } else { first }, cursor)
}

// Reads the end of "1990-1995", "1990-95" or "2019/20".
fn eat_last_year(edit cursor: Cursor, first: Year, region: Region) -> Text? {
  is_season = cursor.eat("/")
  if not is_season and not cursor.eat_dash() { return none }

  short = cursor.eat_int(2, 2)
  last = if short is some(n) {
    try Year.of(first / 100 * 100 + n)
  } else {
    try eat_year(edit cursor)
  }

  if last <= first or (is_season and last > first + 1) { return none }
  if short is some(n) { numbers.digit_pair(n) } else { numbers.year(last, region) }
}

fn is_year_here(year: Year, start: Cursor, end: Cursor, settings: Settings) -> Bool {
  (before, after) = (context.previous(start).text, context.next(end))
  if ["AD", "BC", "BCE", "CE"].has(after.text) or before is "AD" | "year" { return true }
  if year > last_usual { return false }
  if is_one_of(before, "in since until till during circa © copyright") { return true }
  if year < first_usual { return false }

  // "1968 riots" is a count and "the 1968 riots" has a year, but "the 1500 miles" is an amount.
  if not context.is_plural_noun(after) { return true }
  (context.follows_determiner(start) or is_one_of(before, "her"))
    and not settings.unit_plurals.has(after.text)
}

// Reads "1990s", "'90s" and "the 90s", with the rest of a run such as "the 60s, 70s and 80s".
pub fn read_decades(start: Cursor, region: Region) -> Reading? {
  claim is_sound(result, start)

  if start.peek().shape is :letters { return none }

  // Without such a word before it, "30s" is likelier to be thirty seconds.
  before = context.previous(start).text
  is_introduced = plurals.is_decade(start.peek().text, start)
    or is_one_of(before, "the my your his her our their and or -")

  var end = copy start
  var words = try eat_decades(edit end, is_introduced, region)
  items =
    runs.rest(end, (edit next, _) => eat_decades(edit next, true, region) is not none, _ => true)
  for item in items {
    var cursor = copy item.start
    words.add(item.link_words + (try eat_decades(edit cursor, true, region)))
  }

  Reading { kind: :year, words, end: items.last()?.end.index else end.index }
}

// Reads one decade, or several with slashes between them.
fn eat_decades(edit cursor: Cursor, is_introduced: Bool, region: Region) -> Text? {
  claim cursor.is_from(old cursor)

  var words = try eat_decade(edit cursor, is_introduced, region)
  while cursor.attempt((edit next) => eat_slashed_decade(edit next, region)) is some(other) {
    decreases cursor.pieces.size - cursor.index

    words.add("/{other}")
  }

  words
}

fn eat_slashed_decade(edit cursor: Cursor, region: Region) -> Text? {
  claim cursor.is_from(old cursor)
  claim if result is not none { cursor.index > old cursor.index }

  if cursor.eat("/") { eat_decade(edit cursor, true, region) } else { none }
}

fn eat_decade(edit cursor: Cursor, is_introduced: Bool, region: Region) -> Text? {
  claim cursor.is_from(old cursor)

  has_apostrophe = cursor.eat_any(["'", "’", "‘"])
  n = try cursor.eat_int(2, if has_apostrophe { 2 } else { 4 })
  _ = cursor.eat_any(["'", "’"])
  if n % 10 != 0 or not cursor.eat("s") { return none }

  if Year.of(n) is some(year) {
    return numbers.to_plural(if year == 1000 { "thousand" } else { numbers.year(year, region) })
  }

  if not (10 <= n <= 90 and (has_apostrophe or is_introduced)) { return none }
  numbers.to_plural(numbers.below_hundred(n))
}
