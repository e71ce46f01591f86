// The speakable text, and the phrases that tie it to its source. All output is written here, so
// this is where digits are kept out of it.

import unicode

pub type Kind =
  | word         // An ordinary word, unchanged.
  | punctuation  // A mark that isn't spoken, unchanged.
  | symbol       // A mark that's spoken, such as "&".
  | number
  | ordinal
  | year
  | fraction
  | date
  | time
  | telephone
  | measurement
  | money
  | abbreviation
  | spelled  // A token that fits no class, read character by character.

// Byte offsets, from `start` up to but not including `end`.
pub data Span { start: Size, end: Size }

// `source` is a span of the text that was read, and `spoken` is one of the Speech's text.
pub data Phrase { kind: Kind, source: Span, spoken: Span }

pub type Speech { pub readonly text: Text, pub readonly phrases: List<Phrase> }
  claim is_speakable(@text)

  // No source span is empty, and each starts at or after the end of every earlier one.
  claim every phrase in @phrases { phrase.source.start < phrase.source.end }
  claim every i in 0..@phrases.size {
    every j in 0..i { @phrases[j].source.end <= @phrases[i].source.start }
  }

// This is written apart from is_numeral, so that a slip there can't let a digit through.
spec fn is_speakable(text: Str) -> Bool {
  every c in text.chars {
    if Int(c) < 128 {
      not c.is_digit()
    } else {
      unicode.category(c) is not :decimal_number | :letter_number | :other_number
    }
  }
}

// Unicode's White_Space characters are written out here, apart from the code that finds them.
pub spec fn is_white_space(text: [u8]) -> Bool {
  is_utf8(text) and every code in utf8_chars(text) {
    code is 0x9..=0xd | 0x20 | 0x85 | 0xa0 | 0x1680 | 0x2000..=0x200a | 0x2028 | 0x2029 | 0x202f
      | 0x205f | 0x3000
  }
}

// Whether all the phrases come from the source before `offset`.
internal spec fn Speech.ends_by(self, offset: Int) -> Bool {
  every phrase in @phrases { phrase.source.end <= offset }
}

// Returns what's said for one of this speech's phrases.
pub fn Speech.words(self, phrase: Phrase) -> Str {
  from self

  @text[phrase.spoken.start..phrase.spoken.end]
}

internal fn empty() -> Speech { Speech { text: "", phrases: [] } }

internal fn Speech.add_space(edit self, space: Str) { write(edit @text, space) }

internal fn Speech.add_phrase(edit self, kind: Kind, source: Span, words: Str) {
  proved require source.start < source.end and @ends_by(source.start)
  claim @ends_by(source.end)

  // Without this space, "2+2" would be "twoplustwo".
  if @phrases.last() is some(last) and last.source.end == source.start {
    if last.kind is not :punctuation and kind is not :punctuation { write(edit @text, " ") }
  }

  start = @text.size
  write(edit @text, words)
  @phrases.push(Phrase { kind, source, spoken: Span { start, end: @text.size } })
}

// Whether a character is a digit of any script, or another sign for a number, such as ² or ½.
pub fn is_numeral(c: Char) -> Bool {
  if Int(c) < 128 { return c is '0'..='9' }
  unicode.category(c) is :decimal_number | :letter_number | :other_number
}

// Appends `words`, with a name in place of each numeral.
fn write(edit text: Text, words: Str) {
  claim if is_speakable(old text) { is_speakable(text) }

  for c in words.chars {
    if is_numeral(c) { text.add(digit_name(unicode.digit_value(c))) } else { text.push_char(c) }
  }
}

table digit_name(value: Int?) -> Str {
  some(0) => "zero"
  some(1) => "one"
  some(2) => "two"
  some(3) => "three"
  some(4) => "four"
  some(5) => "five"
  some(6) => "six"
  some(7) => "seven"
  some(8) => "eight"
  some(9) => "nine"
  else    => "numeral"
}
