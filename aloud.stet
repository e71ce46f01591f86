// Turns English text into the words that a speaker would say, with each phrase tied to its source.

pub module

import ./classes/classify
import ./classes/plain
import ./classes/settings { Settings }
import ./region
import ./speech
import ./text/cursor { Cursor }
import ./text/pieces

pub type Region = region.Region
pub type DateOrder = region.DateOrder
pub type Spelling = region.Spelling
pub type DecimalMark = region.DecimalMark

pub type Speech = speech.Speech
pub type Phrase = speech.Phrase
pub type Kind = speech.Kind
pub type Span = speech.Span

pub const american: Region = region.american
pub const british: Region = region.british

// Holds a caller's preferences. Make one, and use it for any number of texts.
pub type Reader { settings: Settings }

pub fn Reader.new(preferences: Region = american) -> Reader {
  Reader { settings: Settings(preferences) }
}

pub fn Reader.read(self, source: Str) -> Speech {
  all = pieces.split(source)
  var spoken = speech.empty(), cursor = Cursor.new(all)
  while not cursor.is_at_end() {
    if cursor.peek().is_blank() {
      spoken.add_space(cursor.peek().text)
      cursor.advance()
      continue
    }

    reading = classify.best_reading(cursor, @settings) else plain.read(cursor)
    start = cursor.offset()
    cursor = cursor.at(reading.end)
    spoken.add_phrase(reading.kind, Span { start, end: cursor.offset() }, reading.words)
  }

  spoken
}
