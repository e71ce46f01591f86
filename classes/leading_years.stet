// Dates whose year comes first. Before a named month, four digits may be some other number, as in
// "Room 1204 June 5" and "Flight 1549 January 15, 2009".

part of dates

const year_separators: [Str] = ["-", "/", ".", " "]

// Reads "2024-03-04" and "2024 Mar 4", whether or not the first number is likely to be a year.
fn eat_year_first(edit cursor: Cursor, settings: Settings) -> Fields? {
  claim cursor.is_from(old cursor)

  year = try years.eat_year(edit cursor)
  separator = cursor.peek().text
  if not cursor.eat_any(year_separators) { return none }
  month = if separator != " " and cursor.eat_int(1, 2) is some(n) {
    n
  } else {
    try eat_month(edit cursor)
  }

  if not cursor.eat(separator) { return none }
  var days = try eat_days(edit cursor, allows_range: false)
  if separator == " " { eat_run_after_month(edit cursor, edit days, settings) }
  Fields { year: :full(year), month, days, order: settings.region.date_order }
}

// A long list isn't searched to its end from each of its dates.
const most_dates_ahead = 4

// Whether the cursor is at the year of the date that follows it. A year after that date rules this
// out, unless it's the next date's, as in "2024 June 5, 2024 June 6".
fn is_leading_year(start: Cursor, settings: Settings) -> Bool {
  var number = copy start
  for _ in 0..most_dates_ahead {
    var end = copy number
    fields = eat_year_first(edit end, settings) else return false
    if number.peek(2).shape is :digits { return true }
    if not (fields.year is :full(year) and years.is_usual(year)) { return false }

    alone = Fields { ..fields, year: :unstated }
    if not eat_any_year_after(edit end, alone, number.peek(1).text, settings) { return true }
    number = end.moved(-1)
  }

  true
}

// Finds the four digits just before a month that are too small or too large to be its date's year.
fn stray_number_before(month: Cursor) -> Cursor? {
  is_joined = month.peek(-1).shape is :gap or year_separators.has(month.peek(-1).text)
  if month.peek().shape is not :letters or not is_joined or month.peek(-2).shape is not :digits {
    return none
  }

  var cursor = month.moved(-2)
  if years.is_usual(try years.eat_year(edit cursor)) { none } else { month.moved(-2) }
}
