// Reads a text with nothing to go by but the text.

import ./classes/classify
import ./classes/dates
import ./classes/reading { Reading }
import ./classes/settings { Settings }
import ./classes/spaced_numbers
import ./speech { Span, Speech }
import ./text/cursor { Cursor }
import ./text/pieces { Piece }

// Cuts a text into pieces, as the classes expect to find them.
pub fn pieces_of(source: Str) -> List<Piece> {
  var all = pieces.split(source)
  spaces = spaced_numbers.inner_spaces(Cursor.new(all))
  pieces.mark_in_number(edit all, spaces)
  all
}

pub fn read(source: Str, settings: Settings) -> Speech {
  claim never panics
  claim terminates
  claim result.ends_by(source.size)
  claim result.accounts_for(source, source.size)

  all = pieces_of(source)
  var spoken = speech.empty(), run = dates.Run.new(), at = 0
  while at < all.size {
    decreases all.size - at
    invariant spoken.accounts_for(source, pieces.start_of(all, at, source.size))

    if all[at].is_blank() {
      spoken.add_space(source, Span {
        start: all[at].start,
        end: all[at].start + all[at].text.size,
      })

      at += 1
      continue
    }

    reading = classify.read(Cursor.new(all).at(at), settings, edit run)
    end = if reading.end < all.size { all[reading.end].start } else { source.size }
    span = Span { start: all[at].start, end }
    if reading.has_possessive {
      add_with_possessive(edit spoken, source, span, reading)
    } else {
      spoken.add_phrase(proof_only(source.bytes), span, reading.kind, reading.words)
    }

    at = reading.end
  }

  spoken
}

// "VIII's" is one piece, but its numeral, its apostrophe and its s are a phrase each.
fn add_with_possessive(edit spoken: Speech, source: Str, span: Span, reading: Reading) {
  proved require span.start < span.end and span.is_in(source) and reading.is_expansion()
  proved require spoken.accounts_for(source, span.start)
  claim spoken.accounts_for(source, span.end)

  mark = span.start + pieces.without_possessive(source[span.start..span.end]).size
  spoken.add_phrase(
    proof_only(source.bytes),
    Span { ..span, end: mark },
    reading.kind,
    reading.words,
  )
  if mark == span.end { return }
  s = span.end - 1
  spoken.add_phrase(
    proof_only(source.bytes),
    Span { start: mark, end: s },
    :punctuation,
    source[mark..s],
  )
  spoken.add_phrase(proof_only(source.bytes), Span { ..span, start: s }, :word, source[s..span.end])
}
