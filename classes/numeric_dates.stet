// Dates whose month is in digits, such as "3/4/2024", "3/4" and "3/2024".

part of dates

// Reads "3/4/2024", "3/4/24" and, where the context calls for a date, "3/4" and "3/4-8".
fn eat_numeric(
  edit cursor: Cursor,
  order: DateOrder,
  settings: Settings,
  is_in_run: Bool,
) -> Fields? {
  claim cursor.is_from(old cursor)

  if cursor.peek().shape is not :digits { return none }
  date = cursor.attempt((edit next) => eat_short_range(edit next, order, settings, is_in_run))
    else try eat_numeric_day(edit cursor, order, is_in_run)
  if date.year is :unstated and is_common_before_singular(cursor, settings) { none } else { date }
}

// Reads a numeric date that has a single day.
fn eat_numeric_day(edit cursor: Cursor, order: DateOrder, is_in_run: Bool) -> Fields? {
  start = copy cursor
  first = try eat_field(edit cursor)
  separator = cursor.peek().text
  if not cursor.eat_any(["/", "-", "."]) { return none }
  second = try eat_field(edit cursor)
  year = cursor.attempt((edit next) => eat_numeric_year(edit next, separator)) else :unstated
  if year is :unstated {
    if separator != "/" or not (is_in_run or is_short_date(start, cursor, first, second)) {
      return none
    }
  }

  numeric_fields(year, first, second, order)
}

fn numeric_fields(year: Year, first: Field, second: Field, order: DateOrder) -> Fields {
  (month, day) = if order is :month_first { (first, second) } else { (second, first) }
  Fields { year, month: month.value, days: Days { first: day.value }, order }
}

// A numeric date's month or day.
data Field { value: Int, has_leading_zero: Bool }

fn eat_field(edit cursor: Cursor) -> Field? {
  written = cursor.peek().text
  value = try cursor.eat_int(1, 2)
  Field { value, has_leading_zero: written.size == 2 and value < 10 }
}

fn eat_numeric_year(edit cursor: Cursor, separator: Str) -> Year? {
  if not cursor.eat(separator) { return none }

  // "1.2.10" is likelier to be a version, and "10-12-14" a code.
  if separator == "/" and cursor.eat_int(2, 2) is some(short) { return :short(short) }
  :full(try years.eat_year(edit cursor))
}

// Whether the "3/4" or "3/4-8" between two cursors is a date, and not a fraction. A range's last
// day has no say in it.
fn is_short_date(start: Cursor, end: Cursor, first: Field, second: Field) -> Bool {
  if first.has_leading_zero or second.has_leading_zero { return true }
  if is_before_portion_word(end) { return false }

  before = context.word_before_marks(start)
  if weekday_named(before) is not none { return true }
  if is_one_of(before, "on until till since due dated date born starting ends expires") {
    return true
  }

  // "By 1/2" is usually an amount, and "by 6/15" a deadline.
  is_common_fraction = first.value < second.value and second.value is 2 | 3 | 4 | 5 | 8 | 10 | 16
  is_one_of(before, "by from before after through") and not is_common_fraction and first.value <= 31
}

pub fn read_numeric_month(start: Cursor, region: Region) -> Reading? {
  var cursor = copy start
  (month, year) = try eat_numeric_month(edit cursor)
  Reading(:date, "{month.title} {numbers.year(year, region)}", cursor)
}

// Reads "3/2024". "1/2000" is left as a fraction.
fn eat_numeric_month(edit cursor: Cursor) -> (Month, numbers.Year)? {
  is_one = cursor.peek().text == "1"
  month = try Month.all.get((try cursor.eat_int(1, 2)) - 1)
  if not cursor.eat("/") { return none }
  year = try years.eat_year(edit cursor)
  if not (1900 < year < 2100) or (year == 2000 and is_one) { return none }
  if cursor.is_at_break() { (month, year) } else { none }
}
