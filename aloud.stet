// Turns English text into the words that a speaker would say, with each phrase tied to its source.

pub module

// Any text may be passed in, so no call may crash or hang on one.
must not panic
must terminate

import unicode
import ./classes/settings { Settings }
import ./hinted
import ./hints/hint
import ./region
import ./speech
import ./unhinted
import ./words/abbreviations
import ./words/units

pub type Region = region.Region
pub type DateOrder = region.DateOrder
pub type Spelling = region.Spelling
pub type DecimalMark = region.DecimalMark

pub type Unit = units.Unit
pub type Abbreviation = abbreviations.Abbreviation
pub type Place = abbreviations.Place

pub type Hint = hint.Hint
pub type Way = hint.Way
pub type InvalidHint = hint.InvalidHint
pub type HintFault = hint.HintFault

pub type Speech = speech.Speech
pub type Phrase = speech.Phrase
pub type Kind = speech.Kind
pub type Span = speech.Span

pub const american: Region = region.american
pub const british: Region = region.british

// Holds a caller's preferences. Make one, and use it for any number of texts.
pub type Reader { settings: Settings }

pub fn Reader.new(preferences: Region = american) -> Reader {
  Reader { settings: Settings(preferences) }
}

// Why a unit or an abbreviation was refused. Each case holds the text that's at fault.
pub type InvalidEntry = bad_form(Text) | no_words(Text) | digit_in_words(Text)

InvalidEntry is Shown {
  fn text(self) -> Text {
    match self {
      :bad_form(written) => "\"{written}\" is empty, or has white space at one end"
      :no_words(written) => "there's nothing to say for \"{written}\""
      :digit_in_words(words) => "\"{words}\" has a digit, which has to be written as a word"
    }
  }
}

// Teaches the reader a unit, in place of any that's written the same way.
pub fn Reader.add_unit(edit self, unit: Unit) fails InvalidEntry {
  check_entry(unit.written, unit.singular)
  check_entry(unit.written, unit.plural)
  @settings.add_unit(unit)
}

// Teaches the reader an abbreviation. Where its place fits, it comes before any earlier meaning.
pub fn Reader.add_abbreviation(edit self, abbreviation: Abbreviation) fails InvalidEntry {
  check_entry(abbreviation.written, abbreviation.spoken)
  abbreviations.add(edit @settings.abbreviations, abbreviation)
}

fn check_entry(written: Str, words: Str) fails InvalidEntry {
  // A phrase never starts or ends with white space, so such a form could never be found.
  if written.is_empty() or unicode.trim(written) != written { fail :bad_form(written) }
  if unicode.trim(words).is_empty() { fail :no_words(written) }

  // Reading "24 hour" as "two four hour" would be a silent guess.
  if words.char_list().any(speech.is_numeral) { fail :digit_in_words(words) }
}

// Any text can be read, so this never fails.
pub fn Reader.read(self, source: Str) -> Speech {
  claim never panics
  claim terminates
  claim result.ends_by(source.size)
  claim result.accounts_for(source, source.size)

  unhinted.read(source, @settings)
}

// Reads each hint's span as one phrase, in the hint's way. Hints may touch, and come in any order.
pub fn Reader.read_with_hints(self, source: Str, hints: [Hint]) -> Speech fails InvalidHint {
  claim never panics
  claim terminates
  claim if succeeds {
    result.ends_by(source.size) and result.accounts_for(source, source.size)
  }

  claim if hints.is_empty() { succeeds and identical(result, @read(source)) }

  // No two phrases overlap, so each hint is exactly one.
  claim if succeeds and not hints.is_empty() { hinted.has_phrase_for_each(result, hints) }

  if hints.is_empty() { @read(source) } else { hinted.read(source, hints, @settings) }
}
