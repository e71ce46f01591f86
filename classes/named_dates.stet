// Dates whose month is a word.

part of dates

// With `is_hinted`, even "may 5" and "June 45" are taken for dates.
fn eat_named(edit cursor: Cursor, settings: Settings, is_hinted: Bool = false) -> Fields? {
  claim cursor.is_from(old cursor)

  cursor.attempt((edit next) => eat_month_first(edit next, settings, is_hinted))
    else eat_day_first(edit cursor, settings, is_hinted)
}

// Reads "March 3", "Mar. 3rd, 2024", "March the 3rd", "March 3-5" and "March 3 and 5".
fn eat_month_first(edit cursor: Cursor, settings: Settings, is_hinted: Bool = false) -> Fields? {
  claim cursor.is_from(old cursor)

  start = copy cursor
  month = try eat_month(edit cursor)
  separator = try eat_separator(edit cursor)
  if cursor.eat_any_case("the") and not cursor.eat_gap() { return none }
  var days = try eat_days(edit cursor, allows_range: separator == " ")
  if separator == " " { eat_run_after_month(edit cursor, edit days, settings) }
  year = eat_own_year(edit cursor, separator, settings)

  if year is :unstated and not days.has_suffix and not is_hinted {
    // "In May 20 people came" counts people.
    is_count = days.further.is_empty()
      and is_one_of(context.previous(start).text, "in")
      and context.next(cursor).is_lower_case()
      and not (cursor.peek(-2).text == "/" and days.last is some(last) and may_be_impossible(last))
    if is_count or not is_likely_date(start.peek().text, days, cursor) { return none }
  }

  Fields { year, month, days, order: :month_first, is_named: true }
}

// Reads "3 March", "3rd of March 2024", "3-Mar-24", "3-5 March" and "3 and 5 March".
fn eat_day_first(edit cursor: Cursor, settings: Settings, is_hinted: Bool) -> Fields? {
  claim cursor.is_from(old cursor)

  days = try eat_run_before_month(edit cursor)
  has_suffix = if days.further.is_empty() { days.has_suffix } else { cursor.is_after_ordinal() }
  separator = try eat_separator(edit cursor)
  if has_suffix and cursor.eat_any_case("day") and not cursor.eat_gap() { return none }
  has_of = cursor.eat_any_case("of")
  if has_of and not cursor.eat_gap() { return none }

  // In "Room 12 March 3rd", the month belongs with the day after it. In "5 May-30th June", that day
  // has a month of its own.
  var rest = copy cursor
  if eat_month_first(edit rest, settings) is some(other) and not is_before_month(rest) {
    has_ordinal = other.days.has_suffix or rest.is_after_ordinal()
    is_list = other.days.further.size > 1
    if other.year is not :unstated or has_ordinal or is_list { return none }
  }

  month_word = cursor.peek().text
  month = try eat_month(edit cursor)
  year = eat_own_year(edit cursor, separator, settings)
  if year is :unstated and not (has_of and has_suffix) and not is_hinted {
    if not is_likely_date(month_word, days, cursor) { return none }
  }

  Fields { year, month, days, order: :day_first, is_named: true }
}

// Judges a month and a number that have nothing else to mark them as a date, as in "3 may go".
fn is_likely_date(month_word: Str, days: Days, end: Cursor) -> Bool {
  not is_ordinary_word(month_word)
    and (days.has_suffix or 1 <= days.first <= 31)
    and end.is_at_break()
    and end.peek().text != "%"
}

fn is_ordinary_word(month_word: Str) -> Bool { month_word is "may" | "march" | "mar" }

fn eat_days(edit cursor: Cursor, allows_range: Bool) -> Days? {
  claim cursor.is_from(old cursor)

  first = try cursor.eat_int(1, 2)
  has_suffix = cursor.eat_ordinal_ending()
  last = cursor.attempt((edit next) => {
    if not allows_range or not next.eat_dash() { return none }
    day = try next.eat_int(1, 2)
    _ = next.eat_ordinal_ending()
    day
  })

  Days { first, last, has_suffix }
}

// Returns "-", "/" or ".", or " " for any gap.
fn eat_separator(edit cursor: Cursor) -> Text? {
  if cursor.eat_gap() { return " " }
  if cursor.eat_any(["-", "/", "."]) { cursor.peek(-1).text } else { none }
}

// Returns the month's number, from 1 to 12.
fn eat_month(edit cursor: Cursor) -> Int? {
  word = cursor.peek()
  if word.shape is not :letters { return none }
  month = try month_named(word.text)
  cursor.advance()

  // In "3.Mar.2024" the period is a separator.
  if word.text.size < month.title.size and cursor.peek(1).shape is not :digits {
    context.eat_inner_period(edit cursor)
  }

  Int(month) + 1
}

fn month_named(word: Str) -> Month? {
  name = if word.equals_no_case_ascii("sept") { "sep" } else { word }
  Month.all.first_where(month => {
    name.equals_no_case_ascii(month.title) or name.equals_no_case_ascii(month.short)
  })
}

// Reads "March 2024" and "Mar. 2024".
pub fn read_month_and_year(start: Cursor, region: Region) -> Reading? {
  var cursor = copy start
  if not start.peek().is_capitalized() { return none }
  month = try eat_month(edit cursor)
  if not cursor.eat_gap() { return none }
  year = try years.eat_year(edit cursor)
  Reading(:date, "{Month.all[month - 1].title} {numbers.year(year, region)}", cursor)
}
