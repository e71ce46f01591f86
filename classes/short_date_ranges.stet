// Short dates whose day is a range, such as "12/24-26" or, with the day first, "24-26/12". A
// year may follow, as in "12/24-26/2024".

part of dates

fn eat_short_range(
  edit cursor: Cursor,
  order: DateOrder,
  settings: Settings,
  is_in_run: Bool,
) -> Fields? {
  start = copy cursor
  first = try eat_field(edit cursor)
  var last: Int? = none
  if order is :day_first { last = try eat_last_day(edit cursor, first) }
  if not cursor.eat("/") { return none }
  second = try eat_field(edit cursor)
  if order is :month_first {
    last = try eat_last_day(edit cursor, second)
    if starts_date(cursor.moved(-1), order, settings) { return none }
  }

  year = cursor.attempt((edit next) => eat_year_of_range(edit next)) else :unstated

  // A dash may lead on to the next date of a run.
  var after = copy cursor
  if not (after.is_at_break() or after.eat_dash()) { return none }

  if year is :unstated {
    if last is some(32..) { return none }
    if not (is_in_run or is_short_date(start, cursor, first, second)) { return none }

    // "3/4-08 lb" is no measurement, but "3/4 lb" is, so it has no range of days.
    is_padded = first.has_leading_zero or second.has_leading_zero
    if not is_padded and measurements.has_unit(start, cursor, settings) { return none }
  }

  var fields = numeric_fields(year, first, second, order)
  fields.days.last = last
  fields
}

// Reads the "-26" of "24-26".
fn eat_last_day(edit cursor: Cursor, first: Field) -> Int? {
  if not cursor.eat_dash() { return none }
  last = try cursor.eat_int(1, 2)
  if first.value < last { last } else { none }
}

fn eat_year_of_range(edit cursor: Cursor) -> Year? {
  if cursor.eat("/") { :full(try years.eat_year(edit cursor)) } else { none }
}

// Whether the cursor is at the "-26/2024" of "12/24-26/2024".
pub fn is_at_last_day_and_year(start: Cursor) -> Bool {
  var cursor = copy start
  cursor.eat_dash()
    and cursor.eat_int(1, 2) is not none
    and eat_year_of_range(edit cursor) is not none
}

// Whether a number starts a date, as the 5 does in "3/4-5/6" and "3/4-5 June". In "3/4-5 and 6
// June", it's closer to the first month than to the second.
fn starts_date(start: Cursor, order: DateOrder, settings: Settings) -> Bool {
  var cursor = copy start
  cursor.attempt((edit next) => eat_numeric_day(edit next, order, is_in_run: true)) is not none
    or (eat_named(edit cursor, settings) is some(date) and date.days.further.is_empty())
}
