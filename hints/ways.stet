// Reads a hinted span in the way that its hint asks for.

import unicode
import ./counts
import ./hint { HintFault, Way }
import ./quantities
import ../classes/dates
import ../classes/reading { Reading }
import ../classes/settings { Settings }
import ../speech { Kind, is_numeral }
import ../text/context
import ../text/cursor { Cursor }
import ../unhinted
import ../words/characters
import ../words/numbers

// `start` and `end` are the span's place in the whole text, and are only for looking at neighbors.
pub fn read(written: Str, way: Way, start: Cursor, end: Cursor, settings: Settings) -> Reading
    fails HintFault {
  claim if succeeds { result.is_expansion() }

  pieces = unhinted.pieces_of(written)
  (span, region) = (Cursor.new(pieces), settings.region)
  found: (Kind, Text?) = match way {
    :characters => (:spelled, unicode.words(written).map(characters.spell).join(", "))
    :number => (:number, counts.number(span, region))
    :ordinal => (:ordinal, counts.ordinal(span, start, region))
    :year => (:year, counts.year(span).map(year => numbers.year(year, region)))
    :date(order) => {
      date = dates.read_hinted(span, order else region.date_order, start, settings)
      (date?.kind else :date, date?.words)
    }
    :fraction => (:fraction, quantities.fraction(span, region))
    :measurement =>
      (:measurement, quantities.measurement(span, context.is_modifier(start, end), settings))
    :duration => (:measurement, quantities.duration(span, region))
    :words(words) => (:abbreviation, checked_words(words))
  }

  (kind, some(words)) = found else fail :does_not_fit

  // The period of "5 lb." or "5 Jan." is in the hint's phrase, so that has to say it if the
  // sentence needs it.
  has_stop = kind is :date | :measurement and written.ends_with(".") and context.ends_sentence(end)
  Reading { kind, words: if has_stop { "{words}." } else { words }, end: pieces.size }
}

fn checked_words(words: Str) -> Text fails HintFault {
  if unicode.trim(words).is_empty() { fail :no_words }
  if words.char_list().any(is_numeral) { fail :digit_in_words }
  words
}
