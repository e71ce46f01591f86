// February 29 with no year of its own. A listener still puts it in a year that's near it, as in "In
// 2023, February 29th", so it's spelled if that year has no such day.

part of dates

// Judges the date between two cursors. With no `start`, it looks only after the date.
fn misfits_nearby_year(fields: Fields, start: Cursor?, end: Cursor, settings: Settings) -> Bool {
  if fields.month != 2 or fields.year is not :unstated { return false }
  if fields.days.first != 29 and fields.days.after_first().all(other => other.day != 29) {
    return false
  }

  year = nearby_year(start, end, settings) else return false
  Fields { ..fields, year }.on_calendar() is none
}

fn nearby_year(start: Cursor?, end: Cursor, settings: Settings) -> Year? {
  var cursor = copy end
  eat_year_after_leap_day(edit cursor, settings) else year_before_date(try start, settings)
}

// Looks past the later dates of a run, and past a time.
fn eat_year_after_leap_day(edit cursor: Cursor, settings: Settings) -> Year? {
  claim cursor.is_from(old cursor)

  var latest = (2, 29), awaits_conjunction = false
  while cursor.attempt((edit next) => eat_next_date(edit next, settings)) is some((link, date)) {
    decreases cursor.pieces.size - cursor.index

    // A run that goes back has crossed into another year.
    if (date.month, date.days.first) <= latest { return none }
    latest = (date.month, date.days.first)
    awaits_conjunction = link is :comma
    if date.year is not :unstated {
      return if awaits_conjunction { none } else { date.year }
    }
  }

  if awaits_conjunction { return none }
  _ = cursor.attempt((edit next) => eat_time_of_date(edit next))
  for _ in 0..most_pieces_to_year {
    if cursor.is_at_end() or not is_beside_year(cursor.peek(), "in of the year AD") { break }
    cursor.advance()
  }

  eat_heard_year(edit cursor, settings)
}

// "1500 people" and "1999 kg" aren't heard as years.
fn eat_heard_year(edit cursor: Cursor, settings: Settings) -> Year? {
  if years.read(cursor, settings) is none or is_amount(cursor, settings) { return none }
  year = try years.eat_year(edit cursor)
  if cursor.is_at_break() { :full(year) } else { none }
}

fn eat_next_date(edit cursor: Cursor, settings: Settings) -> (runs.Link, Fields)? {
  claim cursor.is_from(old cursor)
  claim if result is not none { cursor.index > old cursor.index }

  link = try runs.eat_link(edit cursor)
  if cursor.eat_any_case("the") { _ = cursor.eat_gap() }
  date = cursor.attempt((edit next) => eat_named(edit next, settings))
    else eat_numeric(edit cursor, settings.region.date_order, settings, is_in_run: true)
  (link, try date)
}

// Reads the ", 10:30" or " at 5 pm EST" after a date.
fn eat_time_of_date(edit cursor: Cursor) -> Reading? {
  claim cursor.is_from(old cursor)

  _ = eat_comma_or_gap(edit cursor)
  if cursor.eat_any_case("at") { _ = cursor.eat_gap() }
  time = try times.read_alone(cursor)
  cursor = cursor.at(time.end)
  zone = context.next(cursor)
  if zone.shape is :letters and zone.text == zone.text.upper_ascii() {
    _ = cursor.eat_gap() and cursor.eat(zone.text)
  }

  time
}

// Finds the year of "In 2023, on" or of a "2023:" that opens a line or a sentence. Any other year,
// as in "Since 2023," or "Dec 5, 2023 -", is something else's.
fn year_before_date(start: Cursor, settings: Settings) -> Year? {
  var cursor = copy start

  // "4417 Feb 29" has no year, but a listener still hears one in "Since 1203 Feb 29".
  if stray_number_before(start) is some(number) {
    cursor = cursor.at(number.index)
    is_heard = years.read(cursor, settings) is not none
      or is_one_of(context.previous(cursor).text, "in year")
    return if is_heard { :full(try years.eat_year(edit cursor)) } else { none }
  }

  for _ in 0..most_pieces_to_year {
    if cursor.index == 0 { return none }
    cursor = cursor.moved(-1)
    piece = cursor.peek()
    if not is_beside_year(piece, "on the") and weekday_named(piece.text) is none { break }
  }

  before = context.previous(cursor)
  opens = before.is_blank() or before.text is "." | "!" | "?" or cursor.peek(-1).text.has('\n')
  if not opens and not is_one_of(before.text, "in year") { return none }
  :full(try years.eat_year(edit cursor))
}

// As in " on Friday, the ", with a mark and a gap to spare.
const most_pieces_to_year = 10

// Whether a piece may come between a date and its year.
fn is_beside_year(piece: Piece, words: Str) -> Bool {
  piece.is_space_in_paragraph() or loose_marks.has(piece.text) or is_one_of(piece.text, words)
}
