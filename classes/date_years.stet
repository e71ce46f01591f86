// Finds the year of a date with a named month, or of one that was written with no year. From the
// nearest to the furthest:
// - `eat_own_year` is part of the date, and is said with it: "Feb 29, 2023".
// - `eat_linked_year` is said apart, but the date has to fit it: "Feb 29 in 2023".
// - `nearby_year` is further off on either side, and only February 29 has to fit it: "Feb 29 10:30
//   2023" or "In 2023, Feb 29".
// A year that's part of the date but comes first is in leading_years.stet.

part of dates

// Reads the year that may follow a day and a month, which have `separator` between them.
fn eat_own_year(edit cursor: Cursor, separator: Str, settings: Settings) -> Year {
  claim cursor.is_from(old cursor)

  has_comma = cursor.peek().text == ","
  cursor.attempt((edit next) => {
    // The 30 in "30 January-30 March" isn't a year.
    is_joined = if separator is "-" | "/" {
      next.eat(separator)
    } else {
      next.eat(".") or eat_comma_or_gap(edit next)
    }

    // Nor is the 10 in "28 May, 10 and 11 June".
    if has_comma and starts_run_before_month(next) { return none }
    if is_joined { eat_written_year(edit next, settings) } else { none }
  }) else :unstated
}

fn eat_written_year(edit cursor: Cursor, settings: Settings) -> Year? {
  start = copy cursor
  if cursor.peek().text.size == 4 { return :full(try years.eat_year(edit cursor)) }
  has_apostrophe = cursor.eat_any(["'", "’", "‘"])
  short = try cursor.eat_int(2, 2)

  is_year = has_apostrophe
    or (stands_alone(cursor) and not is_hour(start, short) and not is_amount(start, settings))
  if is_year { :short(short) } else { none }
}

// Whether the number before the cursor could be part of a date. The 10 in "March 3, 10 people" or
// "March 3, 10:30" couldn't.
fn stands_alone(end: Cursor) -> Bool {
  after = context.next(end)
  end.is_at_break() and (after.shape is not :letters or context.is_function_word(after.text))
}

// Whether the number at `start` is the hour in "10 a.m." or "10 to 11 a.m."
fn is_hour(start: Cursor, number: Int) -> Bool {
  require not start.is_at_end()

  if times.read_alone(start) is not none { return true }
  var cursor = start.moved(1)
  link = runs.eat_link(edit cursor) else return false
  number <= 12 and link is :dash | :range | :conjunction and times.read_alone(cursor) is not none
}

// Whether the cursor is at a price or a measurement, such as "10 €" or "10%".
fn is_amount(start: Cursor, settings: Settings) -> Bool {
  reading = money.read(start, settings) else measurements.read(start, settings) else return false
  start.at(reading.end).is_at_break()
}

// Reads the year that follows a date in "in 2023", "(2023)" or "to March 1, 2023".
fn eat_linked_year(edit cursor: Cursor, month: Int, settings: Settings) -> Year? {
  claim cursor.is_from(old cursor)

  range_end = cursor.attempt((edit next) => {
    link = try runs.eat_link(edit next)
    if link.has_comma() { none } else { eat_named(edit next, settings) }
  })

  // A range that ends in an earlier month began the year before.
  if range_end is some(last) {
    return if last.month >= month { last.year } else { none }
  }

  if eat_link_to_year(edit cursor) { :full(try years.eat_year(edit cursor)) } else { none }
}

// Reads what comes before the year in ", 2023", " in 2023", " of 2023" or " (2023)".
fn eat_link_to_year(edit cursor: Cursor) -> Bool {
  if not eat_comma_or_gap(edit cursor) { return false }
  if cursor.eat_any_case("in") or cursor.eat_any_case("of") {
    _ = cursor.eat_gap()
  } else {
    _ = cursor.eat("(")
  }

  true
}

// With no `start`, it looks only after the date.
fn nearby_year(start: Cursor?, end: Cursor, settings: Settings) -> Year? {
  var cursor = copy end
  eat_distant_year(edit cursor, settings) else year_before_date(try start, settings)
}

// Reads the year after a February 29, looking past the later dates of a run, and past a time.
fn eat_distant_year(edit cursor: Cursor, settings: Settings) -> Year? {
  claim cursor.is_from(old cursor)

  var latest = (2, 29), awaits_conjunction = false
  while cursor.attempt((edit next) => eat_next_date(edit next, settings)) is some((link, date)) {
    decreases cursor.pieces.size - cursor.index

    // A run that goes back has crossed into another year.
    if (date.month, date.days.first) <= latest { return none }
    latest = (date.month, date.days.first)
    awaits_conjunction = link is :comma
    if date.year is not :unstated {
      return if awaits_conjunction { none } else { date.year }
    }
  }

  if awaits_conjunction { return none }
  _ = cursor.attempt((edit next) => eat_time_of_date(edit next))
  for _ in 0..most_pieces_to_year {
    if cursor.is_at_end() or not is_beside_year(cursor.peek(), "in of the year AD") { break }
    cursor.advance()
  }

  eat_number_said_as_year(edit cursor, settings)
}

fn eat_next_date(edit cursor: Cursor, settings: Settings) -> (runs.Link, Fields)? {
  claim cursor.is_from(old cursor)
  claim if result is not none { cursor.index > old cursor.index }

  link = try runs.eat_link(edit cursor)
  if cursor.eat_any_case("the") { _ = cursor.eat_gap() }
  date = cursor.attempt((edit next) => eat_named(edit next, settings))
    else eat_numeric(edit cursor, settings.region.date_order, settings, is_in_run: true)
  (link, try date)
}

// Reads the ", 10:30" or " at 5 pm EST" after a date.
fn eat_time_of_date(edit cursor: Cursor) -> Reading? {
  claim cursor.is_from(old cursor)

  _ = eat_comma_or_gap(edit cursor)
  if cursor.eat_any_case("at") { _ = cursor.eat_gap() }
  time = try times.read_alone(cursor)
  cursor = cursor.at(time.end)
  zone = context.next(cursor)
  if zone.shape is :letters and zone.text == zone.text.upper_ascii() {
    _ = cursor.eat_gap() and cursor.eat(zone.text)
  }

  time
}

// Finds the year of "In 2023, on" or of a "2023:" that opens a line or a sentence. Any other year,
// as in "Since 2023," or "Dec 5, 2023 -", is something else's.
fn year_before_date(start: Cursor, settings: Settings) -> Year? {
  var cursor = copy start

  // "4417 Feb 29" has no year, but a listener still hears one in "Since 1203 Feb 29".
  if stray_number_before(start) is some(number) {
    cursor = cursor.at(number.index)
    is_heard = years.read(cursor, settings) is not none
      or is_one_of(context.previous(cursor).text, "in year")
    return if is_heard { :full(try years.eat_year(edit cursor)) } else { none }
  }

  for _ in 0..most_pieces_to_year {
    if cursor.index == 0 { return none }
    cursor = cursor.moved(-1)
    piece = cursor.peek()
    if not is_beside_year(piece, "on the") and weekday_named(piece.text) is none { break }
  }

  before = context.previous(cursor)
  opens = before.is_blank() or before.text is "." | "!" | "?" or cursor.peek(-1).has_line_feed()
  if not opens and not is_one_of(before.text, "in year") { return none }
  :full(try years.eat_year(edit cursor))
}

// As in " on Friday, the ", with a mark and a gap to spare.
const most_pieces_to_year = 10

// Whether a piece may come between a date and its year.
fn is_beside_year(piece: Piece, words: Str) -> Bool {
  piece.is_space_in_paragraph() or loose_marks.has(piece.text) or is_one_of(piece.text, words)
}

// Moves past a year after a date that shows the number before the date to be no year of it. That's
// one like ", 2023", " of 2023" or, where it rules out a February 29, " 10:30 2023".
fn eat_any_year_after(
  edit cursor: Cursor,
  date: Fields,
  separator: Str,
  settings: Settings,
) -> Bool {
  claim cursor.is_from(old cursor)

  if eat_own_year(edit cursor, separator, settings) is not :unstated { return true }
  if misfits_nearby_year(date, none, cursor, settings) {
    return eat_distant_year(edit cursor, settings) is not none
  }

  _ = eat_stray_days(edit cursor, date)
  eat_link_to_year(edit cursor) and eat_number_said_as_year(edit cursor, settings) is not none
}

// "1500 people" and "1999 kg" aren't heard as years.
fn eat_number_said_as_year(edit cursor: Cursor, settings: Settings) -> Year? {
  if years.read(cursor, settings) is none or is_amount(cursor, settings) { return none }
  year = try years.eat_year(edit cursor)
  if cursor.is_at_break() { :full(year) } else { none }
}

fn eat_comma_or_gap(edit cursor: Cursor) -> Bool {
  has_comma = cursor.eat(",")
  cursor.eat_gap() or has_comma
}
