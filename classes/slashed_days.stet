// A day and the next with a slash between them, as in "June 5/6" and "5/6 June".

part of dates

// The day after a slash, which lies between `start` and `end`.
data SlashedDay {
  previous: Int,
  day: Int,
  start: Cursor,
  end: Cursor,
  is_spaced: Bool,
  may_be_fraction: Bool,
}

// Finds a slash and the day after `previous`, which ends at `slash`.
fn slashed_day(slash: Cursor, previous: Int) -> SlashedDay? {
  claim if result is some(found) { found.end.is_from(slash) }

  var end = copy slash
  _ = end.eat_gap()
  if not end.eat("/") { return none }
  _ = end.eat_gap()
  start = copy end
  day = try eat_day(edit end, allows_article: false)
  if day - 1 != previous { return none }

  is_spaced = start.index > slash.index + 1
  may_be_fraction = not (is_spaced or slash.is_after_ordinal() or end.is_after_ordinal())
  SlashedDay { previous, day, start, end, is_spaced, may_be_fraction }
}

// A pair that ends in such a day is taken for days in more places, so that "June 20 and 30/31"
// isn't heard with a thirty-first.
fn may_be_impossible(day: Int) -> Bool { day >= 29 }

// Judges a pair in a run that follows its month, and that starts with the day `first`.
fn SlashedDay.is_day_after_month(self, first: Int, settings: Settings) -> Bool {
  if @previous != first and not may_be_impossible(@day) { return false }
  if @is_spaced { return @end.is_at_break() and may_be_last_day(@start, @end) }
  not (@may_be_fraction and is_of_measure(@start, @end, :days_after_month, settings))
}

// Judges a pair in a run whose month is still to come.
fn SlashedDay.is_day_before_month(self) -> Bool {
  if @may_be_fraction and is_before_portion_word(@end) { return false }
  may_be_impossible(@day) or is_before_month(@end) or is_at_separated_month(@end)
}

fn is_at_separated_month(start: Cursor) -> Bool {
  var cursor = copy start
  eat_separator(edit cursor) is not none and eat_month(edit cursor) is not none
}

// Whether the cursor is at the 5 of "5/6 June".
pub fn starts_slashed_days(start: Cursor) -> Bool {
  var cursor = copy start
  first = cursor.eat_int(1, 2) else return false
  pair = slashed_day(cursor, first) else return false
  context.next(pair.end).is_capitalized() and is_before_month(pair.end)
}
