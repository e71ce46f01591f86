// February 29 with no year of its own. A listener still puts it in a year that's near it, as in "In
// 2023, February 29th", so it's spelled if that year has no such day.

part of dates

// Judges the date between two cursors. With no `start`, it looks only after the date.
fn misfits_nearby_year(fields: Fields, start: Cursor?, end: Cursor, settings: Settings) -> Bool {
  if fields.month != 2 or fields.year is not :unstated { return false }
  if fields.days.first != 29 and fields.days.after_first().all(other => other.day != 29) {
    return false
  }

  year = nearby_year(start, end, settings) else return false
  Fields { ..fields, year }.on_calendar() is none
}
