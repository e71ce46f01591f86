// Dates. What has the shape of a date but isn't on the calendar is claimed here too, and spelled,
// so that no other class can make it sound like one.

part date_years, day_runs, hinted_dates, impossible_dates, leading_years, loose_dates, missing_days
part named_dates, numeric_dates, short_date_ranges, short_date_runs, slashed_days
part weekdays_and_months

import ./abbreviations
import ./measured_fractions { is_before_portion_word, is_common_before_singular, is_of_measure }
import ./measurements
import ./money
import ./plain
import ./reading { Reading, is_sound }
import ./settings { Settings }
import ./times
import ./years
import ../region { DateOrder, Region }
import ../text/context { is_one_of }
import ../text/cursor { Cursor }
import ../text/pieces { Piece }
import ../text/runs
import ../words/calendar { Day, Month, Year, is_on_calendar }
import ../words/characters
import ../words/numbers

// A date as it's written, which may be impossible. `order` is the order to say it in, and
// `is_named` is whether it starts with a month's name or with that month's day.
data Fields { year: Year, month: Int, days: Days, order: DateOrder, is_named: Bool = false }

// `last` is the 5 in "March 3-5", and `further` has the rest of a run. `has_suffix` is whether the
// first is written like "3rd".
data Days {
  first: Int,
  last: Int? = none,
  further: List<FurtherDay> = [],
  has_suffix: Bool = false,
}

fn Days.after_first(self) -> List<FurtherDay> {
  if @last is some(day) { [FurtherDay { link: " to ", day }] + @further } else { @further }
}

// A date's first day, and each other one with its link.
type RealDays = (Day, List<(Text, Day)>)

// Returns none if any of the days is impossible.
fn Fields.on_calendar(self) -> RealDays? {
  claim (result is not none)
    == (is_on_calendar(@year, @month, @days.first)
      and (if @days.last is some(last) { is_on_calendar(@year, @month, last) })
      and every further in @days.further { is_on_calendar(@year, @month, further.day) })

  // The days that are said are the ones that were written.
  claim if result is some((first, others)) {
    first.falls_on(@year, @month, @days.first)
      and others.size == @days.after_first().size
      and every i, further in @days.after_first() {
        others[i].1.falls_on(@year, @month, further.day)
      }
  }

  first = try Day.of(@year, @month, @days.first)
  var others = List<(Text, Day)>()
  for further in @days.after_first() {
    others.push((further.link, try Day.of(@year, @month, further.day)))
  }

  (first, others)
}

// `filler` goes between the month and its days.
fn date_words(
  real: RealDays,
  order: DateOrder,
  has_article: Bool,
  region: Region,
  filler: Str = "",
) -> Text {
  (first, others) = real
  var days = first.ordinal()
  for (link, day) in others {
    days.add("{link}{if order is :day_first { "the " } else { "" }}{day.ordinal()}")
  }

  day_and_month = match order {
    :month_first => "{first.month_name()} {filler}{days}"
    :day_first => "{if has_article { "" } else { "the " }}{days} {filler}of {first.month_name()}"
  }

  day_and_month + first.year_ending(region)
}

// Reads a date, or real dates with dashes between them, which are one phrase with "to" for each.
pub fn read(start: Cursor, settings: Settings, run: Run) -> Reading? {
  claim is_sound(result, start)

  var whole = try read_one(start, settings, is_in_run: run.covers(start))

  // `unfinished` holds the words of dates that haven't yet reached a place where a phrase may end.
  var cursor = start.at(whole.end), unfinished = ""
  while whole.kind is :date and runs.eat_link(edit cursor) == :dash {
    decreases cursor.pieces.size - cursor.index
    invariant cursor.is_from(start) and is_sound(whole, start)

    next = read_one(cursor, settings, is_in_run: run.covers(cursor)) else break
    if next.kind is not :date { break }
    unfinished.add(" to {next.words}")
    cursor = cursor.at(next.end)
    if cursor.is_at_break() or run.covers(cursor) {
      whole.words.add(replace(edit unfinished, ""))
      whole.end = next.end
    }
  }

  whole
}

fn read_one(start: Cursor, settings: Settings, is_in_run: Bool) -> Reading? {
  claim is_sound(result, start)

  var cursor = copy start
  fields = try eat_date(edit cursor, settings.region.date_order, settings, is_in_run)

  days = match take judge(fields, start, cursor, settings) {
    :real(real) if not misfits_next_month(fields, cursor, settings) => real
    :real(_) | :impossible => return spell_date(start, cursor, is_in_run and not fields.is_named)
    :impossible_through(end) => return spell(start, start.at(end))
  }

  // "March the 3rd" and "3rd day of March" keep their words, and need only their ordinals read.
  if start.text_until(cursor).words().any(word => is_one_of(word, "the day")) { return none }
  Reading(:date, date_words(days, fields.order, has_article(start), settings.region), cursor)
}

// `order` is the order of a numeric date's fields.
fn eat_date(
  edit cursor: Cursor,
  order: DateOrder,
  settings: Settings,
  is_in_run: Bool,
  is_hinted: Bool = false,
) -> Fields? {
  claim cursor.is_from(old cursor)

  // A named month comes first, since "on 5/6 June" starts as a short date does.
  cursor.attempt((edit next) => eat_named(edit next, settings, is_hinted))
    else cursor.attempt((edit next) => {
      if is_hinted or is_leading_year(next, settings) {
        eat_year_first(edit next, settings)
      } else {
        none
      }
    })
    else eat_numeric(edit cursor, order, settings, is_in_run)
}

// Whether a day that's said first needs no "the" of its own.
pub fn has_article(start: Cursor) -> Bool {
  context.follows_determiner(start)
    or is_one_of(context.previous(start).text, "a an this each every next last happy")
}

// In a run such as "2/30-3/1", the token goes on into the next date, which may be real.
fn spell_date(start: Cursor, end: Cursor, is_in_run: Bool) -> Reading {
  proved require end.is_from(start)

  if not is_in_run { return spell(start, end) }
  Reading(:spelled, characters.spell(start.text_until(end)), end)
}

// Reads each token up to `end` with no class, which spells those that have digits.
pub fn spell(start: Cursor, end: Cursor) -> Reading {
  proved require end.is_from(start)
  claim is_sound(result, start)

  var cursor = copy start, spelled = "", was_spoken = false
  while cursor.index < end.index {
    token = plain.read(cursor)

    // Without this space, "28&30" would be "two eightandthree zero".
    if was_spoken and token.kind is not :punctuation { spelled.push(' ') }
    was_spoken = token.kind is not :punctuation
    spelled.add(token.words)
    cursor = cursor.at(token.end)
  }

  Reading(:spelled, spelled, cursor)
}
