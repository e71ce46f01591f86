// What's left of a date that a hint cuts into. It's read as a text by itself, so it hasn't seen its
// neighbors.

import ./counts
import ./draft { Part }
import ../classes/dates
import ../region { Region }
import ../speech { Span }
import ../text/cursor { Cursor }
import ../text/pieces
import ../unhinted

// Takes the "the" from a day that follows a word such as "the" or "every" in `text`.
pub fn drop_articles(source: ProofOnly<List<u8>>, edit parts: [Part], text: Cursor) {
  proved require draft.cover(parts, source, source.size)
  claim draft.are_reworded(parts, old parts, source)

  for i in 0..parts.size {
    if parts[i].origin is not :reread or parts[i].kind is not :date { continue }
    if dates.has_article(text.at_offset(parts[i].span.start)) {
      parts[i].words = parts[i].words.trim_prefix("the ")
    }
  }
}

// If `parts` end in a short month and its period, and `next` is a hinted day, this makes the period
// part of the month's phrase, where it isn't said.
pub fn drop_period(source: Str, edit parts: List<Part>, next: Part, region: Region) {
  proved require draft.cover(parts, source, next.span.start) and next.is_sound(source)
  claim draft.cover(parts, source, next.span.start) and draft.have_same_hints(parts, old parts)

  [.., month, period] = parts else return
  if month.origin is :hinted(_) or period.origin is :hinted(_) { return }
  if period.words != "." or month.span.end != period.span.start { return }
  gap = pieces.split(source[period.span.end..next.span.start])
  if gap.any(piece => piece.shape is :wide_gap) or not is_day(next, source, region) { return }

  // The month may end a longer phrase, such as "5-Feb". "Mar" is a word too, unless it was in a
  // date.
  word = pieces.split(month.written(source)).last() else return
  if word.text == "mar" and month.origin is :kept { return }
  name = dates.short_month_in_full(word.text) else return

  span = Span { start: month.span.start, end: period.span.end }
  joined = if month.kind is :word | :punctuation {
    Part { span, kind: :abbreviation, words: name, origin: :reread }
  } else {
    Part { ..month, span, origin: :reread }
  }

  parts.truncate(parts.size - 2)
  parts.push(joined)
}

fn is_day(part: Part, source: Str, region: Region) -> Bool {
  proved require part.is_sound(source)

  if part.origin is not :hinted(:ordinal) { return false }
  own_pieces = unhinted.pieces_of(part.written(source))
  digits = counts.ordinal_digits(Cursor.new(own_pieces), region) else return false
  digits.to_int() is some(day) and 1 <= day <= 31
}
