// Chooses among the classes.

import ./abbreviations
import ./dates
import ./measurements
import ./money
import ./numbers
import ./numerals
import ./plain
import ./plurals
import ./reading { Reading, is_sound }
import ./settings { Settings }
import ./side_by_side
import ./streets
import ./telephones
import ./times
import ./years
import ../text/cursor { Cursor }

// Reads the phrase at `start`. `run` is kept from one phrase of a text to the next.
pub fn read(start: Cursor, settings: Settings, edit run: dates.Run) -> Reading {
  require not start.is_at_end()
  claim start.index < result.end <= start.pieces.size and result.is_faithful(start)

  var reading = read_longest(start, settings, edit run)
  if reading.has_possessive { return reading }
  ending = side_by_side.ending_of(reading.kind, reading.words) else return reading
  var next = start.at(reading.end)
  if next.peek().shape is :gap | :wide_gap { next.advance() }

  // Most numbers could go on only with a decimal mark, so what follows them isn't read twice.
  is_at_decimals =
    next.peek().text == settings.region.decimal_mark.written and next.peek(1).shape is :digits
  if next.is_at_end() or (ending is :other and not is_at_decimals) { return reading }
  var run_ahead = copy run
  following = read_longest(next, settings, edit run_ahead)
  if ending.runs_into(following.kind, following.words) { reading.words.add(",") }
  reading
}

// Asks every class, and returns the longest reading that doesn't stop in the middle of a token. A
// tie goes to the class that's asked first, so that a caller's own abbreviation wins it. If no
// class fits, the token is read plainly.
fn read_longest(start: Cursor, settings: Settings, edit run: dates.Run) -> Reading {
  require not start.is_at_end()
  claim start.index < result.end <= start.pieces.size and result.is_faithful(start)

  region = settings.region
  var best: Reading? = none
  offer(edit best, start, abbreviations.read(start, settings.abbreviations))

  // A run holds only dates and links, and it may divide a token such as "2/28-2/30".
  run.look_ahead(start, settings)
  if run.covers(start) {
    if dates.read(start, settings, run) is some(date) { keep_longer(edit best, start, date) }
    return best else plain.read(start)
  }

  // This dash is a token by itself, even if it touches the next word.
  if dates.read_dash_between_names(start) is some(dash) { keep_longer(edit best, start, dash) }

  offer(edit best, start, dates.read(start, settings, run))
  offer(edit best, start, dates.read_loose_days(start, settings))
  offer(edit best, start, dates.read_month_and_year(start, region))
  offer(edit best, start, dates.read_numeric_month(start, region))
  offer(edit best, start, dates.read_weekday(start, settings))
  offer(edit best, start, dates.read_name_in_run(start))
  offer(edit best, start, abbreviations.read_initials(start))
  offer(edit best, start, streets.read_direction(start, settings))
  offer(edit best, start, times.read(start, settings))
  offer(edit best, start, telephones.read(start))
  offer(edit best, start, years.read(start, settings))
  offer(edit best, start, years.read_decades(start, region))
  offer(edit best, start, numbers.read_rough_count(start))
  offer(edit best, start, money.read(start, settings))
  offer(edit best, start, money.read_pence(start))
  offer(edit best, start, numbers.read_scaled(start, settings))
  offer(edit best, start, read_plurals_or_measurements(start, settings))
  offer(edit best, start, measurements.read_feet_and_inches(start, region))
  offer(edit best, start, read_one_or_range(start, cursor => numbers.read_ordinal(cursor, region)))
  offer(edit best, start, numbers.read_ratio(start, region))
  offer(edit best, start, numbers.read(start, region))
  offer(edit best, start, numerals.read(start, settings))
  best else plain.read(start)
}

fn offer(edit best: Reading?, start: Cursor, take candidate: Reading?) {
  proved require is_sound(candidate, start)
  claim if is_ahead(old best, start) { is_ahead(best, start) }

  reading = candidate else return
  end = start.at(reading.end)
  is_whole = if reading.kind is :abbreviation {
    abbreviations.may_end(end)
  } else {
    end.is_at_break()
  }

  if is_whole { keep_longer(edit best, start, reading) }
}

fn keep_longer(edit best: Reading?, start: Cursor, take reading: Reading) {
  proved require is_sound(reading, start)
  claim if is_ahead(old best, start) { is_ahead(best, start) }

  if reading.end > (best?.end else start.index) { best = reading }
}

spec fn is_ahead(best: Reading?, start: Cursor) -> Bool {
  is_sound(best, start) and if best is some(reading) { reading.end > start.index }
}

// A plural's s is no unit, even where a rate, a range or a period would make that reading longer.
fn read_plurals_or_measurements(start: Cursor, settings: Settings) -> Reading? {
  claim is_sound(result, start)

  reading = try read_one_or_range(start, cursor => {
    plurals.read(cursor, settings.region) else measurements.read(cursor, settings)
  })

  // "Or 30s/lap" has seconds, but "the 60s. NW winds" hasn't.
  has_period = start.at(reading.end).peek(-1).text == "."
  is_decade = has_period and years.read_decades(start, settings.region)?.end == reading.end - 1
  if is_decade { none } else { reading }
}

// Reads "5kg-10kg" or "1st-3rd" as one phrase, with "to" for the dash.
fn read_one_or_range(start: Cursor, read_one: fn(Cursor) -> Reading?) -> Reading? {
  first = try read_one(start)
  var cursor = start.at(first.end)
  if not cursor.eat_dash() { return first }
  last = read_one(cursor) else return first
  if not start.at(last.end).is_at_break() { return first }
  Reading { ..last, words: "{first.words} to {last.words}" }
}
