// Runs of short dates, such as "12/24, 12/25 and 1/1", in which the first settles the rest. Each
// date is still a phrase of its own, since some may be impossible.

part of dates

// What's known of the text ahead, as indexes of pieces. The latest run stops at `end`. No list
// closes between there and `searched`, so a long one isn't searched again from each of its items.
pub type Run { end: Size, searched: Size }

pub fn Run.new() -> Run { Run { end: 0, searched: 0 } }

pub fn Run.covers(self, cursor: Cursor) -> Bool { cursor.index < @end }

// Takes note of the run that begins at `start`, if one does.
pub fn Run.look_ahead(edit self, start: Cursor, settings: Settings) {
  if @covers(start) { return }
  var cursor = copy start
  order = settings.region.date_order
  first = eat_numeric(edit cursor, order, settings, is_in_run: false) else return
  if first.year is not :unstated { return }
  if abbreviations.read(start, settings.abbreviations) is not none { return }

  may_be_list = start.index >= @searched
  var searched = @searched
  items = runs.rest(
    cursor,
    (edit next, link) => {
      searched = max(searched, next.index)
      (may_be_list or link is not :comma)
        and eat_numeric(edit next, order, settings, is_in_run: true) is not none
    },
    item => not is_of_measure(item.start, item.end, :date_in_run, settings),
  )

  @searched = searched
  if items.last() is some(last) { @end = last.end.index }
}
