// Dates whose year comes first. Before a named month, four digits may be some other number, as in
// "Room 1204 June 5" and "Flight 1549 January 15, 2009".

part of dates

const year_separators: [Str] = ["-", "/", ".", " "]

// Reads "2024-03-04" and "2024 Mar 4", whether or not the first number is likely to be a year.
fn eat_year_first(edit cursor: Cursor, settings: Settings) -> Fields? {
  claim cursor.is_from(old cursor)

  year = try years.eat_year(edit cursor)
  separator = cursor.peek().text
  if not cursor.eat_any(year_separators) { return none }
  month = if separator != " " and cursor.eat_int(1, 2) is some(n) {
    n
  } else {
    try eat_month(edit cursor)
  }

  if not cursor.eat(separator) { return none }
  var days = try eat_days(edit cursor, allows_range: false)
  if separator == " " { eat_run_after_month(edit cursor, edit days, settings) }
  Fields { year: :full(year), month, days, order: settings.region.date_order }
}

fn may_lead_month(year: numbers.Year) -> Bool { 1500 <= year <= 2199 }

// A long list isn't searched to its end from each of its dates.
const most_dates_ahead = 4

// Whether the cursor is at the year of the date that follows it. A year after that date rules this
// out, unless it's the next date's, as in "2024 June 5, 2024 June 6".
fn is_leading_year(start: Cursor, settings: Settings) -> Bool {
  var number = copy start
  for _ in 0..most_dates_ahead {
    var end = copy number
    fields = eat_year_first(edit end, settings) else return false
    if number.peek(2).shape is :digits { return true }
    if not (fields.year is :full(year) and may_lead_month(year)) { return false }

    alone = Fields { ..fields, year: :unstated }
    if not eat_trailing_year(edit end, alone, number.peek(1).text, settings) { return true }
    number = end.moved(-1)
  }

  true
}

// Moves past the year that follows a date, as in ", 2023", " of 2023" or, where it rules out a
// February 29, " 10:30 2023".
fn eat_trailing_year(
  edit cursor: Cursor,
  date: Fields,
  separator: Str,
  settings: Settings,
) -> Bool {
  claim cursor.is_from(old cursor)

  if eat_year_after(edit cursor, separator, settings) is not :unstated { return true }
  if misfits_nearby_year(date, none, cursor, settings) {
    return eat_year_after_leap_day(edit cursor, settings) is not none
  }

  _ = eat_stray_days(edit cursor, date)
  eat_link_to_year(edit cursor) and eat_heard_year(edit cursor, settings) is not none
}

// Finds the four digits just before a month that are too small or too large to be its date's year.
fn stray_number_before(month: Cursor) -> Cursor? {
  is_joined = month.peek(-1).shape is :gap or year_separators.has(month.peek(-1).text)
  if month.peek().shape is not :letters or not is_joined or month.peek(-2).shape is not :digits {
    return none
  }

  var cursor = month.moved(-2)
  if may_lead_month(try years.eat_year(edit cursor)) { none } else { month.moved(-2) }
}
