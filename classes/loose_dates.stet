// Ordinals that stand beside a month without making a date with it, as in "June, 31st". The two are
// read apart, but a listener still takes them for a date, so an impossible day is spelled.

part of dates

// What a listener makes of some days and the month beside them. `end` is past both, and any year.
data LooseDate { fields: Fields, end: Cursor }

// A real date that starts with the ordinal is longer than this reading, so it wins.
pub fn read_loose_days(start: Cursor, settings: Settings) -> Reading? {
  claim is_sound(result, start)

  var end = copy start
  date = try eat_loose_days(edit end, settings)

  match judge(date.fields, none, date.end, settings) {
    :real(_) => none
    // The day at fault may come after the year, as in "the 30th of 6/2024 and the 31st".
    :impossible_through(last) if date.fields.year is not :unstated and last > date.end.index =>
      spell(start, start.at(last))
    :impossible_through(_) | :impossible => spell(start, end)
  }
}

// Moves past the days alone.
fn eat_loose_days(edit cursor: Cursor, settings: Settings) -> LooseDate? {
  claim cursor.is_from(old cursor)
  claim if result is some(date) { date.end.is_from(cursor) }

  if cursor.peek().shape is not :digits { return none }
  start = copy cursor
  days = try eat_run_before_month(edit cursor)

  // "31 of 6/2024" has a day, as "31 of June" has.
  is_bare_day = 1 <= days.first <= 31 and is_before_numeric_month(cursor)
  if not cursor.is_after_ordinal() and not is_bare_day { return none }

  // In "March the 30th, February was cold", the 30th is March's.
  has_the = is_one_of(context.previous(start).text, "the")
  match month_before(start, has_the) {
    some(month) if not has_own_month(cursor, settings) =>
      with_month_before(month, days, has_the, cursor, settings)
    else => with_month_after(days, has_the, cursor, settings)
  }
}

// Places the days in "June, 31st", "June (31st)" and "February: the 29th, 2023".
fn with_month_before(
  month: Int,
  days: Days,
  has_the: Bool,
  end: Cursor,
  settings: Settings,
) -> LooseDate? {
  from end
  claim if result is some(date) { date.end.is_from(end) }

  // "In June, 31st Street closed" has no day, and nor has "In June, the 31st anniversary came".
  after = context.next(end)
  is_before_noun = after.shape is :letters and not context.is_small_word(after.text)
  if is_before_noun and (has_the or days.first > 31 or context.is_name(after)) {
    if not is_at_weekday_or_date(end.moved(1), settings) { return none }
  }

  var cursor = copy end
  _ = cursor.eat(")")
  year = eat_own_year(edit cursor, " ", settings)
  LooseDate { fields: Fields { year, month, days, order: :month_first }, end: cursor }
}

// Places the days in "31st, June", "29th - February 2023", "the 31st in June", "31st of next June",
// "31st of 6/2024" and "31st June 5th Avenue".
fn with_month_after(days: Days, has_the: Bool, end: Cursor, settings: Settings) -> LooseDate? {
  from end
  claim if result is some(date) { date.end.is_from(end) }

  var cursor = copy end
  skip_space(edit cursor)
  has_mark = cursor.eat_any(loose_marks)
  skip_space(edit cursor)
  has_day = eat_word_of(edit cursor, "day")

  // "She came 31st in June" and "the 50th in June" have no day.
  may_be_in = (has_the or has_day) and days.first <= 31
  if eat_word_of(edit cursor, if may_be_in { "of in" } else { "of" }) {
    var further = copy cursor
    if eat_word_of(edit further, "this that next last every each")
        or ["the", "month", "of"].all(word => eat_word_of(edit further, word)) {
      cursor = copy further
    }
  }

  if cursor.attempt((edit next) => eat_numeric_month(edit next)) is some((month, year)) {
    // "Ranked 45th (6/2024)" has no day.
    if days.first > 31 and not is_before_numeric_month(end) { return none }
    fields = Fields { year: :full(year), month: Int(month) + 1, days, order: :day_first }
    return LooseDate { fields, end: cursor }
  }

  // In "She came 31st, June 5", the month has a day of its own.
  var rest = copy cursor
  if has_mark and eat_month_first(edit rest, settings) is not none { return none }
  if not cursor.peek().is_capitalized() { return none }
  month = try eat_month(edit cursor)
  year = eat_own_year(edit cursor, " ", settings)
  LooseDate { fields: Fields { year, month, days, order: :day_first }, end: cursor }
}

fn skip_space(edit cursor: Cursor) {
  if cursor.peek().is_space_in_paragraph() { cursor.advance() }
}

// Moves past one of `words`, and the space after it.
fn eat_word_of(edit cursor: Cursor, words: Str) -> Bool {
  word = cursor.peek().text
  is_found = is_one_of(word, words) and cursor.eat(word)
  if is_found { skip_space(edit cursor) }
  is_found
}

// Places the 31st in "May 5-31st June", which is read with May but heard with June.
fn with_next_month(fields: Fields, end: Cursor, settings: Settings) -> LooseDate? {
  if fields.order is not :month_first { return none }
  if fields.year is not :unstated or not has_own_month(end, settings) { return none }
  last = fields.days.after_first().last()?.day else fields.days.first
  with_month_after(Days { first: last }, has_the: false, end, settings)
}

fn misfits_next_month(fields: Fields, end: Cursor, settings: Settings) -> Bool {
  other = with_next_month(fields, end, settings) else return false
  judge(other.fields, none, other.end, settings) is not :real(_)
}

// Whether the day before the cursor is followed by a month that doesn't start another date.
fn has_own_month(end: Cursor, settings: Settings) -> Bool {
  var rest = copy end
  is_before_numeric_month(end)
    or (is_before_month(end) and rest.eat_gap() and eat_month_first(edit rest, settings) is none)
}

// Whether words like "of 6/2024" follow a day.
fn is_before_numeric_month(end: Cursor) -> Bool {
  var cursor = copy end
  skip_space(edit cursor)
  _ = eat_word_of(edit cursor, "day")
  eat_word_of(edit cursor, "of") and eat_numeric_month(edit cursor) is not none
}

const loose_marks: [Str] = [",", ":", "(", "[", "-", "--", "–", "—", "/"]

// Returns the month before the cursor, looking past any "the", gaps and one mark.
fn month_before(start: Cursor, has_the: Bool) -> Int? {
  var at = if has_the { -3 } else { -1 }
  if start.peek(at).is_space_in_paragraph() { at -= 1 }
  if loose_marks.has(start.peek(at).text) { at -= 1 }
  if start.peek(at).is_space_in_paragraph() { at -= 1 }
  has_period = start.peek(at).text == "."
  word = start.peek(if has_period { at - 1 } else { at })
  month = try month_named(word.text)

  // The period in "June. 31st" ends a sentence.
  is_sentence_end = has_period and word.text.size == month.title.size
  if word.is_capitalized() and not is_sentence_end { Int(month) + 1 } else { none }
}
