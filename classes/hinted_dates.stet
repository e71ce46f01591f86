// Spans that a caller says are dates. Each `span` is a cursor at the start of such a text alone.

part of dates

// One date of a span. `lead` is the link and any "the" before it, and `filler` is the word that
// "March the 3rd" or "3rd day of March" has inside it.
data HintedDate { lead: Text, has_article: Bool, fields: Fields, filler: Text }

// `order` is the order of a numeric date's fields, and `start` is the span's place in its text.
pub fn read_hinted(span: Cursor, order: DateOrder, start: Cursor, settings: Settings) -> Reading? {
  claim if result is some(reading) { reading.is_expansion() }

  (region, end) = (settings.region, span.at(span.pieces.size))
  if hinted_month_and_year(span) is some((month, year)) {
    name = month_title(month) else return spell(span, end)
    return Reading(:date, "{name} {numbers.year(year, region)}", end)
  }

  var words = ""
  for i, date in try hinted_dates(span, order, settings) {
    has_the = date.has_article or (i == 0 and has_article(start))
    days = date.fields.on_calendar() else return spell(span, end)
    words.add(date.lead)
    words.add(date_words(days, date.fields.order, has_the, region, date.filler))
  }

  Reading(:date, words, end)
}

// Writes the span in the order that it's said in, as in "March 4th, 2024" for "3/4/24". Returns
// none if it has no such form.
pub fn with_named_month(span: Cursor, order: DateOrder, settings: Settings) -> Text? {
  if hinted_month_and_year(span) is some((month, year)) { return "{try month_title(month)} {year}" }

  var text = ""
  for date in try hinted_dates(span, order, settings) {
    Fields { year, month, days, .. } = date.fields
    name = try month_title(month)
    run = "{days.first}th" + days.after_first().map(other => "{other.link}{other.day}th").join("")
    text.add(date.lead)
    text.add(if date.fields.order is :month_first { "{name} {run}" } else { "{run} of {name}" })
    match year {
      :full(n) => text.add(", {n}")
      :short(n) => text.add(", {2000 + n}")
      :unstated => {}
    }
  }

  text
}

// Returns "February" for "Feb", but nothing for "February" or "May".
pub fn short_month_in_full(word: Str) -> Text? {
  month = try month_named(word)
  if word.size < month.title.size { month.title } else { none }
}

fn month_title(month: Int) -> Text? {
  if 1 <= month <= 12 { Month.all[month - 1].title } else { none }
}

// Reads "March 2024" or "3/2024".
fn hinted_month_and_year(span: Cursor) -> (Int, numbers.Year)? {
  var cursor = copy span
  month = cursor.eat_int(1, 2) else try eat_month(edit cursor)
  is_joined = if span.peek().shape is :digits { cursor.eat("/") } else { cursor.eat_gap() }
  year = try years.eat_year(edit cursor)
  if is_joined and cursor.is_at_end() { (month, year) } else { none }
}

// Reads one date, or those at the ends of a range.
fn hinted_dates(span: Cursor, order: DateOrder, settings: Settings) -> List<HintedDate>? {
  var cursor = copy span, found = List<HintedDate>(), link = ""
  loop {
    decreases cursor.pieces.size - cursor.index

    found.push(try eat_hinted_date(edit cursor, link, order, settings))
    if cursor.is_at_end() { return found }

    link_start = copy cursor
    link = match try runs.eat_link(edit cursor) {
      :dash => " to "
      :range => link_start.text_until(cursor)
      else => return none
    }
  }
}

fn eat_hinted_date(
  edit cursor: Cursor,
  link: Str,
  order: DateOrder,
  settings: Settings,
) -> HintedDate? {
  claim cursor.is_from(old cursor)

  lead_start = copy cursor
  has_article = cursor.eat_any_case("the")
  if has_article and not cursor.eat_gap() { return none }

  start = copy cursor
  var fields = try eat_date(edit cursor, order, settings, is_in_run: true, is_hinted: true)

  // A numeric date is said in the region's order, whichever it was written in.
  if not fields.is_named { fields.order = settings.region.date_order }

  // The period of "5 Jan." was left for a sentence to end with.
  last = cursor.peek(-1).text
  if month_named(last) is some(month) and last.size < month.title.size { _ = cursor.eat(".") }

  inner = if fields.order is :month_first { "the" } else { "day" }
  has_inner = start.text_until(cursor).words().any(word => is_one_of(word, inner))
  filler = if has_inner { "{inner} " } else { "" }
  HintedDate { lead: link + lead_start.text_until(start), has_article, fields, filler }
}
