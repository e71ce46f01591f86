// Reads a text with a caller's hints.

import ./classes/settings { Settings }
import ./hints/calendar
import ./hints/commas
import ./hints/draft { Part }
import ./hints/freed_leap_days
import ./hints/hint { Hint, InvalidHint }
import ./hints/ways
import ./speech { Speech }
import ./text/cursor { Cursor }
import ./unhinted

pub fn read(source: Str, hints: [Hint], settings: Settings) -> Speech fails InvalidHint {
  hinted = read_spans(source, hints, settings)
  var parts = draft.merge(source, unhinted.read(source, settings), hinted, settings)
  freed_leap_days.reread(source, edit parts, settings)
  calendar.spell_missing_days(source, edit parts, settings)
  commas.add(edit parts)
  draft.speak(source, parts)
}

// Returns a part for each hint, in the order of the text.
fn read_spans(source: Str, hints: [Hint], settings: Settings) -> List<Part> fails InvalidHint {
  pieces = unhinted.pieces_of(source)
  text = Cursor.new(pieces)
  var parts = List<Part>()
  for index in hint.in_order(source, hints) {
    Hint { span, way } = hints[index]
    (start, end) = (text.at_offset(span.start), text.at_offset(span.end))
    reading = ways.read(source[span.start..span.end], way, start, end, settings) catch reason {
      fail InvalidHint { index, reason }
    }

    parts.push(Part { span, kind: reading.kind, words: reading.words, origin: :hinted(way) })
  }

  parts
}
