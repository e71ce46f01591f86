// Runs of days that share a named month, such as "June 10, 11 and 12" and "5 to 7 June".

part of dates

// A day that a run adds. `link` is what's said before it.
data FurtherDay { link: Text, day: Int }

// Reads the rest of a run whose month comes first.
fn eat_run_after_month(edit cursor: Cursor, edit days: Days, settings: Settings) {
  first = days.first
  eat_rising_days(
    edit cursor,
    edit days,
    allows_article: false,
    pair => pair.is_day_after_month(first, settings),
    item => may_be_last_day(item.start, item.end),
  )
}

// Reads the days that may come before a month.
fn eat_run_before_month(edit cursor: Cursor) -> Days? {
  var days = try eat_days(edit cursor, allows_range: true)
  eat_rising_days(
    edit cursor,
    edit days,
    allows_article: true,
    pair => pair.is_day_before_month(),
    _ => true,
  )
  days
}

fn eat_rising_days(
  edit cursor: Cursor,
  edit days: Days,
  allows_article: Bool,
  is_day: fn(SlashedDay) -> Bool,
  may_be_last: fn(runs.Item) -> Bool,
) {
  claim cursor.is_from(old cursor)

  if days.last is some(last) and last <= days.first { return }
  var latest = days.last else days.first
  if slashed_day(cursor, latest) is some(pair) and is_day(pair) {
    cursor = cursor.at(pair.end.index)
    latest = pair.day
    if pair.is_spaced or days.last is not none {
      days.further.push(FurtherDay { link: " to ", day: pair.day })
    } else {
      days.last = pair.day
    }
  }

  // Each item has a day, and may have the next one after a slash.
  var rising = List<(Int, Int)>()
  items = runs.rest(
    cursor,
    (edit next, _) => {
      day = eat_day(edit next, allows_article) else return false
      if day <= latest { return false }
      latest = day
      if slashed_day(next, day) is some(pair) and is_day(pair) {
        next = next.at(pair.end.index)
        latest = pair.day
      }

      rising.push((day, latest))
      true
    },
    item => may_be_last(item),
  )

  // The run may have stopped short of the last days that were read.
  for i, (day, last) in rising {
    item = items.get(i) else break
    days.further.push(FurtherDay { link: item.link_words, day })
    if last > day { days.further.push(FurtherDay { link: " to ", day: last }) }
  }

  if items.last() is some(last) { cursor = cursor.at(last.end.index) }
}

// Reads "30" or "30th", or with `allows_article`, "the 30th".
fn eat_day(edit cursor: Cursor, allows_article: Bool) -> Int? {
  claim cursor.is_from(old cursor)

  has_the = allows_article and cursor.eat_any_case("the") and cursor.eat_gap()
  day = try cursor.eat_int(1, 2)
  has_suffix = cursor.eat_ordinal_ending()
  if day <= 31 and (has_suffix or not has_the) { day } else { none }
}

// Whether a number after a month is one of its days, going by what follows the number.
fn may_be_last_day(start: Cursor, end: Cursor) -> Bool {
  if is_before_month(end) { return false }
  if end.is_after_ordinal() {
    after = context.next(end)
    return not context.is_name(after) or weekday_named(after.text) is not none
  }

  // The "a" of "6 a.m." isn't a small word.
  is_before_pause(end) and times.read_alone(start) is none
}

// Whether what follows a number is punctuation, the end, a small word or a year.
fn is_before_pause(end: Cursor) -> Bool {
  after = context.next(end)
  match after.shape {
    :edge | :wide_gap => true
    :letters => context.is_small_word(after.text)
    :digits => after.text.size == 4
    :mark => after.is_punctuation() and not is_before_compound(end)
    :gap | :other_digits => false
  }
}

// Whether a hyphen ties a number to a word, as in "6-year-olds", but not in "6-July 2".
fn is_before_compound(end: Cursor) -> Bool {
  var cursor = copy end
  if not cursor.eat("-") or cursor.peek().shape is not :letters { return false }
  not (eat_month(edit cursor) is not none and cursor.eat_gap() and cursor.eat_int(1, 2) is not none)
}

// Whether the day before the cursor is followed by a month of its own.
fn is_before_month(end: Cursor) -> Bool {
  var cursor = copy end
  if not cursor.eat_gap() { return false }
  if cursor.eat_any_case("day") { _ = cursor.eat_gap() }
  has_of = cursor.eat_any_case("of") and cursor.eat_gap()
  (has_of or not is_ordinary_word(cursor.peek().text)) and eat_month(edit cursor) is not none
}

// Whether the cursor is at the 10 of "10 and 11 June".
fn starts_run_before_month(start: Cursor) -> Bool {
  var cursor = copy start
  days = eat_run_before_month(edit cursor) else return false
  not days.further.is_empty() and is_before_month(cursor)
}
