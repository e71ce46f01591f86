// A February 29 that's spelled only for a year that's near it, as in "Feb 29: 1500 came". It's a
// date after all if a hint says that the number is no year.

import ./draft { Part }
import ../classes/settings { Settings }
import ../speech { Kind, Span, Speech }
import ../text/pieces
import ../unhinted

pub fn reread(source: Str, edit parts: [Part], settings: Settings) {
  proved require draft.cover(parts, source, source.size)
  claim draft.are_reworded(parts, old parts, source)

  if not parts.any(part => may_be_spelled_leap_day(part, source)) { return }

  yearless = unhinted.read(without_hinted_years(source, parts), settings)
  for i in 0..parts.size {
    invariant draft.are_reworded(parts, old parts, source)

    if not may_be_spelled_leap_day(parts[i], source) { continue }
    (kind, words) = day_at(parts[i].span, yearless) else continue
    parts[i] = Part { span: parts[i].span, kind, words, origin: :reread }
  }
}

fn may_be_spelled_leap_day(part: Part, source: Str) -> Bool {
  proved require part.is_sound(source)

  part.origin is :kept and part.kind is :spelled and part.written(source).contains("29")
}

// Puts marks in place of what only looks like a year, and keeps every offset.
fn without_hinted_years(source: Str, parts: [Part]) -> Text {
  proved require draft.cover(parts, source, source.size)

  var text = "", at = 0
  for i, part in parts {
    invariant at <= draft.end_before(parts, i) and source.is_boundary(at)

    if part.origin is not :hinted(_) or part.counts_in_date() { continue }
    text.add(source[at..part.span.start])
    own_pieces = pieces.split(part.written(source))
    for piece in own_pieces {
      may_be_year = piece.shape is :digits and (piece.text.size == 4 or own_pieces.size == 1)
      if may_be_year { text.add(";".repeat(piece.text.size)) } else { text.add(piece.text) }
    }

    at = part.span.end
  }

  text + source[at..]
}

// Returns what's said for exactly this span, if that's a date or an ordinal.
fn day_at(span: Span, speech: Speech) -> (Kind, Text)? {
  later =
    speech.phrases[speech.phrases.partition_point(phrase => phrase.source.start < span.start)..]
  phrases = later[..later.partition_point(phrase => phrase.source.start < span.end)]
  (first, last) = (try phrases.first(), try phrases.last())
  if first.source.start != span.start or last.source.end != span.end { return none }
  if phrases.any(phrase => phrase.kind is :spelled) { return none }

  // "February the 29th" is several phrases there.
  day = try phrases.first_where(phrase => phrase.kind is :date | :ordinal)
  (day.kind, speech.text[first.spoken.start..last.spoken.end])
}
