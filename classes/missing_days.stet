// Which days of an impossible date are at fault. Without hints all of its days are spelled, but
// hints can give each day a phrase of its own.

part of dates

// Returns the index of each piece that's a day which its month hasn't, in any date at `start`.
pub fn missing_days(start: Cursor, settings: Settings) -> List<Size> {
  claim never panics
  claim terminates
  claim every index in result { index < start.pieces.size }

  var missing = List<Size>(), end = copy start
  if eat_date(edit end, settings.region.date_order, settings, is_in_run: true) is some(fields) {
    var last = last_day_of_month(fields, start, end, settings)
    if with_next_month(fields, end, settings) is some(other) {
      last = min(last, last_day_of_month(other.fields, none, other.end, settings))
    }

    _ = eat_stray_days(edit end, fields)
    missing.extend(days_outside(last, start, end))

    // "Feb 29 to 29 Feb 2023" is spelled as one phrase, so the second date is judged here too.
    has_link = runs.eat_link(edit end) is not none
    next_start = copy end
    if has_link and eat_named(edit end, settings) is some(next) {
      missing.extend(days_outside(last_day_of_month(next, none, end, settings), next_start, end))
    }
  }

  end = start
  if eat_loose_days(edit end, settings) is some(date) {
    missing.extend(
      days_outside(last_day_of_month(date.fields, none, date.end, settings), start, end)
    )
  }

  missing
}

fn days_outside(last: Int, start: Cursor, end: Cursor) -> List<Size> {
  proved require end.is_from(start)
  claim every index in result { index < start.pieces.size }

  var indexes = List<Size>()
  for index in start.index..end.index {
    var cursor = start.at(index)
    if cursor.eat_int(1, 2) is some(day) and not (1 <= day <= last) { indexes.push(index) }
  }

  indexes
}
