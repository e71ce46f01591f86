// What makes a date impossible to a listener, who also hears the words around it:
// - Its own days have to be on the calendar.
// - Its sequel may add days and a year, and all the days then have to fit that year.
// - A February 29 that has no year of its own has to fit one that's near it.
// Each function here judges the date between two cursors. With no `start`, it looks only after it.

part of dates

type Verdict =
  | real(RealDays)
  | impossible                // Only the date itself has to be spelled.
  | impossible_through(Size)  // So has its sequel, up to this index.

fn judge(fields: Fields, start: Cursor?, end: Cursor, settings: Settings) -> Verdict {
  claim if result is :impossible_through(last) { end.index <= last <= end.pieces.size }

  sequel = sequel_of(fields, end, settings)
  if sequel.is_at_fault(fields) { return :impossible_through(sequel.end) }
  days = fields.on_calendar() else return :impossible
  if misfits_nearby_year(fields, start, end, settings) { :impossible } else { :real(days) }
}

// Goes by the same years, for a caller that needs to know which days are at fault. There's no day
// at all in month 13.
fn last_day_of_month(fields: Fields, start: Cursor?, end: Cursor, settings: Settings) -> Int {
  heard: List<Year> = if fields.year is :unstated {
    [sequel_of(fields, end, settings).year, nearby_year(start, end, settings) else :unstated]
  } else {
    [fields.year]
  }

  for day in reverse 1..=31 {
    if heard.all(year => Day.of(year, fields.month, day) is not none) { return day }
  }

  0
}

fn misfits_nearby_year(fields: Fields, start: Cursor?, end: Cursor, settings: Settings) -> Bool {
  if fields.month != 2 or fields.year is not :unstated { return false }
  if fields.days.first != 29 and fields.days.after_first().all(other => other.day != 29) {
    return false
  }

  year = nearby_year(start, end, settings) else return false
  Fields { ..fields, year }.on_calendar() is none
}

// The words after a date that a listener takes for more of it, as in "April 30th and the 31st" or
// "February 29 in 2023". `year` is the date's own if it has one, and `end` is an index.
data Sequel { stray_days: List<Int>, year: Year, end: Size }

fn sequel_of(fields: Fields, date_end: Cursor, settings: Settings) -> Sequel {
  claim date_end.index <= result.end <= date_end.pieces.size

  var cursor = copy date_end
  stray_days = eat_stray_days(edit cursor, fields)
  year = if fields.year is :unstated {
    cursor.attempt((edit next) => eat_linked_year(edit next, fields.month, settings)) else :unstated
  } else {
    fields.year
  }

  Sequel { stray_days, year, end: cursor.index }
}

fn Sequel.is_at_fault(self, date: Fields) -> Bool {
  if @stray_days.any(day => Day.of(@year, date.month, day) is none) { return true }

  // "Feb 30" and "28 to 30 Feb" are spelled anyway, so a year or a real date after them is left
  // alone. In "Feb 28 to 30", the 30 counts among the words after the date.
  if date.misfits(date.year, with_further_days: date.order is :day_first) { return false }
  date.misfits(@year, with_further_days: true)
}

fn Fields.misfits(self, year: Year, with_further_days: Bool) -> Bool {
  Day.of(year, @month, @days.first) is none
    or (@days.last is some(day) and Day.of(year, @month, day) is none)
    or (with_further_days and @days.further.any(other => Day.of(year, @month, other.day) is none))
}

fn eat_stray_days(edit cursor: Cursor, fields: Fields) -> List<Int> {
  claim cursor.is_from(old cursor)

  // A bare number is taken for a day only if it follows one.
  needs_suffix = fields.order is :day_first or fields.year is not :unstated
  var days = List<Int>()
  while cursor.attempt((edit next) => eat_stray_day(edit next, needs_suffix)) is some(day) {
    days.push(day)
  }

  days
}

// Reads a day that a listener would take for the month's, though it doesn't rise or has a "the", as
// in "February 29th and the 30th".
fn eat_stray_day(edit cursor: Cursor, needs_suffix: Bool) -> Int? {
  claim cursor.is_from(old cursor)

  follows_ordinal = cursor.is_after_ordinal()
  link = cursor.attempt((edit next) => runs.eat_link(edit next))
  if link is none and not eat_other_range_link(edit cursor) { return none }

  // In "28 Feb and 30 or 31 March", the days have a month of their own.
  if needs_suffix and starts_run_before_month(cursor) { return none }
  day = try eat_day(edit cursor, allows_article: true)
  has_suffix = cursor.is_after_ordinal()
  if not has_suffix and (needs_suffix or link is none) { return none }
  if link is some(found) and found.has_comma() and not (follows_ordinal and has_suffix) {
    return none
  }

  // So has the one in "February 28 to 30th of March".
  if is_of_other_month(cursor) or is_before_month(cursor) { return none }
  if day >= 1 and cursor.is_at_break() and is_before_pause(cursor) { day } else { none }
}

// These don't join a run, but a listener hears a range in them.
fn eat_other_range_link(edit cursor: Cursor) -> Bool {
  _ = cursor.eat_gap()
  is_link =
    cursor.eat_any(["—", "--", "/"]) or cursor.eat_any_case("till") or cursor.eat_any_case("thru")
  _ = cursor.eat_gap()
  is_link
}

// Whether a day is followed by words like "in May" or "of next month", and not just by "of 2023",
// "of that year" or "of this month".
fn is_of_other_month(end: Cursor) -> Bool {
  if end.peek().shape is not :gap { return false }
  (word, first, second) = (end.peek(1).text, end.peek(3), end.peek(5))
  if is_one_of(word, "in") {
    return first.is_capitalized() and month_named(first.text) is not none
  }

  is_same = is_one_of(first.text, "this that") and is_one_of(second.text, "year month")
  is_one_of(word, "of") and not is_same and not (first.shape is :digits and first.text.size == 4)
}
