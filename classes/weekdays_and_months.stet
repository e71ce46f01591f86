// Short weekdays and months. "Sat" and "Sun" are words too, and "Jan" is a name, so each is
// expanded only for what's beside it. Each name and link of a run is a phrase of its own, so that
// a month can still be part of a date, as in "Jan.-Mar. 2024".

part of dates

table weekday_named(word: Str) -> Str? {
  "Monday" or "Mon"                        => "Monday"
  "Tuesday" or "Tue" or "Tues"             => "Tuesday"
  "Wednesday" or "Wed"                     => "Wednesday"
  "Thursday" or "Thu" or "Thur" or "Thurs" => "Thursday"
  "Friday" or "Fri"                        => "Friday"
  "Saturday" or "Sat"                      => "Saturday"
  "Sunday" or "Sun"                        => "Sunday"
  else                                     => none
}

fn weekday_in_capitals(word: Str) -> Text? {
  if word.bytes.any(byte => byte is not 'A'..='Z') { return none }
  first = word.first_chars(1)
  try weekday_named(first + word[first.size..].lower_ascii())
}

// Whether the cursor is at a weekday, or at the month that starts a date, even an impossible one.
pub fn is_at_weekday_or_date(start: Cursor, settings: Settings) -> Bool {
  var cursor = copy start
  weekday_named(start.peek().text) is not none
    or eat_month_first(edit cursor, settings) is not none
    or read_month_and_year(start, settings.region) is not none
}

// Reads the "Sat." of "Sat. May 4" or "Sat. 9am".
pub fn read_weekday(start: Cursor, settings: Settings) -> Reading? {
  weekday = try weekday_named(start.peek().text)
  if weekday.size == start.peek().text.size { return none }

  var end = start.moved(1)
  _ = end.eat(".")
  var next = copy end
  has_colon = next.eat(":")
  _ = next.eat(",")
  if not next.eat_gap() { return none }
  is_before_date = not has_colon and read_one(next, settings, is_in_run: false) is not none
  is_before_time = times.read_alone(next) is some(time) and next.at(time.end).is_at_break()
  if is_before_date or is_before_time { Reading(:abbreviation, weekday, end) } else { none }
}

type NameKind = weekday | weekday_in_capitals | month

// A capitalized weekday or month. `end` is past its period, unless the sentence may need that.
data Name { full: Text, kind: NameKind, is_short: Bool, end: Cursor }

fn name_at(start: Cursor) -> Name? {
  word = start.peek()

  // Every phrase is tried here, and this test turns most of them away at once.
  if word.text.size < 3 or word.text[0] is not 'A'..='Z' { return none }

  (kind, full) = try kind_and_full_name(word.text)
  if not start.starts_token() { return none }

  is_short = word.text.size < full.size
  var end = start.moved(1)
  if is_short { context.eat_inner_period(edit end) }
  if not abbreviations.may_end(end) { return none }
  Name { full, kind, is_short, end }
}

fn kind_and_full_name(word: Str) -> (NameKind, Text)? {
  if weekday_named(word) is some(full) { return (:weekday, full) }
  if weekday_in_capitals(word) is some(full) { return (:weekday_in_capitals, full) }
  (:month, (try month_named(word)).title)
}

// What joins a name to the next of its run. It lies between `start` and `end`.
data Join { start: Cursor, end: Cursor }

// Weekdays are joined by any link. Months need a dash, and so do capitals, since "SAT" is an
// acronym.
fn Name.join_to_next(self) -> Join? {
  var start = copy @end
  may_end_sentence = @is_short and start.eat(".")
  var end = copy start
  link = try runs.eat_link(edit end)
  next = try name_at(end)
  if link is :bullet or next.kind != @kind { return none }

  // "Mon. Through Fri." is a run, but "the Sun. And Monday" has two sentences.
  if may_end_sentence and not next.is_short { return none }
  if @kind is :weekday or link is :dash { Join { start, end } } else { none }
}

// A name, its period, a comma, a gap, a link and another gap.
const most_pieces_to_next_name = 6

// Whether the cursor is inside a join, or has just come to the end of one.
fn is_in_join(cursor: Cursor) -> Bool {
  for index in reverse max(cursor.index - most_pieces_to_next_name, 0)..cursor.index {
    if name_at(cursor.at(index)) is some(name) {
      return name.join_to_next() is some(join) and cursor.index <= join.end.index
    }
  }

  false
}

// Reads each short name in "Mon., Wed. and Fri." or "Jan-Mar".
pub fn read_name_in_run(start: Cursor) -> Reading? {
  name = try name_at(start)
  if not name.is_short { return none }
  if name.join_to_next() is some(join) { return Reading(:abbreviation, name.full, join.start) }
  if is_in_join(start) { Reading(:abbreviation, name.full, name.end) } else { none }
}

// Reads the dash in "Mon-Fri" or "May - June".
pub fn read_dash_between_names(start: Cursor) -> Reading? {
  var end = copy start
  if end.eat_dash() and is_in_join(start) { Reading(:symbol, "to", end) } else { none }
}
