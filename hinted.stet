// Reads a text with a caller's hints.

import ./classes/settings { Settings }
import ./hints/calendar
import ./hints/commas
import ./hints/cut_dates
import ./hints/draft { Part }
import ./hints/freed_leap_days
import ./hints/hint { Hint, InvalidHint }
import ./hints/ways
import ./speech { Speech }
import ./text/cursor { Cursor }
import ./unhinted

// Whether the phrases that show as hinted have exactly the hints' spans.
pub spec fn has_phrase_for_each(speech: Speech, hints: [Hint]) -> Bool {
  (every hint in hints {
    any phrase in speech.phrases { phrase.is_hinted and phrase.source == hint.span }
  })
    and every phrase in speech.phrases {
      if phrase.is_hinted {
        any hint in hints { hint.span == phrase.source }
      }
    }
}

pub fn read(source: Str, hints: [Hint], settings: Settings) -> Speech fails InvalidHint {
  claim if succeeds {
    result.ends_by(source.size) and result.accounts_for(source, source.size)
  }

  claim if succeeds { has_phrase_for_each(result, hints) }

  pieces = unhinted.pieces_of(source)
  text = Cursor.new(pieces)
  hinted = read_spans(source, text, hints, settings)
  var parts = draft.merge(source, unhinted.read(source, settings), hinted, settings)
  spec merged = parts
  cut_dates.drop_articles(proof_only(source.bytes), edit parts, text)
  freed_leap_days.reread(source, edit parts, settings)
  calendar.spell_missing_days(source, edit parts, settings)
  commas.add(proof_only(source.bytes), edit parts)
  spoken = draft.speak(source, parts)
  proof hints_are_kept(hints, hinted, merged, spoken)
  spoken
}

// Returns a part for each hint, in the order of the text.
fn read_spans(source: Str, text: Cursor, hints: [Hint], settings: Settings) -> List<Part>
    fails InvalidHint {
  claim if succeeds { draft.are_hinted_in_order(result, source) }
  claim if succeeds {
    every each_hint in hints {
      any part in result { part.span == each_hint.span }
    }
  }

  claim if succeeds {
    every part in result {
      any each_hint in hints { part.span == each_hint.span }
    }
  }

  var parts = List<Part>()
  order = hint.in_order(source, hints)
  for i, index in order {
    invariant parts.size == i and every j, part in parts {
      part.span == hints[order[j]].span and part.is_hinted() and part.is_sound(source)
    }

    Hint { span, way } = hints[index]
    (start, end) = (text.at_offset(span.start), text.at_offset(span.end))
    reading = ways.read(source[span.start..span.end], way, start, end, settings) catch reason {
      fail InvalidHint { index, reason }
    }

    parts.push(Part { span, kind: reading.kind, words: reading.words, origin: :hinted(way) })
  }

  parts
}

// Follows each span from its hint to its part, into the merged parts, and on to its phrase.
proof fn hints_are_kept(hints: [Hint], hinted: [Part], merged: [Part], speech: Speech) {
  require every given in hints {
    any part in hinted { part.span == given.span }
  }

  require every part in hinted {
    any given in hints { part.span == given.span }
  }

  require every own in hinted {
    any part in merged { part.is_hinted() and part.span == own.span }
  }

  require every part in merged {
    if part.is_hinted() {
      any own in hinted { part.span == own.span }
    }
  }

  require speech.phrases.size == merged.size and every i, part in merged {
    speech.phrases[i].source == part.span and speech.phrases[i].is_hinted == part.is_hinted()
  }

  claim has_phrase_for_each(speech, hints)
}
