// The speakable text, and the phrases that tie it to its source. All output is written here, so
// this is where digits are kept out of it.

import unicode

pub type Kind =
  | word         // An ordinary word, unchanged.
  | punctuation  // A mark that isn't spoken, unchanged.
  | symbol       // A mark that's spoken, such as "&".
  | number
  | ordinal
  | year
  | fraction
  | date
  | time
  | telephone
  | measurement
  | money
  | abbreviation
  | spelled  // A token that fits no class, read character by character.

// Byte offsets, from `start` up to but not including `end`.
pub data Span { start: Size, end: Size }

// `source` is a span of the text that was read, and `spoken` is one of the Speech's text.
pub data Phrase { kind: Kind, source: Span, spoken: Span, is_hinted: Bool = false }

pub type Speech { pub readonly text: Text, pub readonly phrases: List<Phrase> }
  claim is_speakable(@text)

  // No source span is empty, and each starts at or after the end of every earlier one.
  claim every phrase in @phrases { phrase.source.start < phrase.source.end }
  claim every i in 0..@phrases.size {
    every j in 0..i { @phrases[j].source.end <= @phrases[i].source.start }
  }

  // Each spoken span is a part of the text, and they're in order too.
  claim every phrase in @phrases { phrase.spoken.is_in(@text) }
  claim every i in 0..@phrases.size {
    every j in 0..i { @phrases[j].spoken.end <= @phrases[i].spoken.start }
  }

// Whether a text can be sliced by this span, which then cuts no character in two.
pub spec fn Span.is_in(self, text: [u8]) -> Bool {
  @start <= @end and text.is_boundary(@start) and text.is_boundary(@end)
}

pub spec fn Span.of(self, text: [u8]) -> [u8] {
  if @is_in(text) { text[@start..@end] } else { [] }
}

// This is written apart from is_numeral, so that a slip there can't let a digit through.
pub spec fn is_speakable(text: Str) -> Bool {
  every c in text.chars {
    if Int(c) < 128 {
      not c.is_digit()
    } else {
      unicode.category(c) is not :decimal_number | :letter_number | :other_number
    }
  }
}

// Unicode's White_Space characters are written out here, apart from the code that finds them.
pub spec fn is_white_space(text: [u8]) -> Bool {
  is_utf8(text) and every code in utf8_chars(text) {
    code is 0x9..=0xd | 0x20 | 0x85 | 0xa0 | 0x1680 | 0x2000..=0x200a | 0x2028 | 0x2029 | 0x202f
      | 0x205f | 0x3000
  }
}

// Whether all the phrases come from the source before `offset`.
internal spec fn Speech.ends_by(self, offset: Int) -> Bool {
  every phrase in @phrases { phrase.source.end <= offset }
}

// Whether nothing in the source before `end` is lost. What's in no phrase is white space, which is
// copied, and so are words and punctuation.
internal spec fn Speech.accounts_for(self, source: [u8], end: Int) -> Bool {
  (source_at, spoken_at) = @ends_before(@phrases.size)
  source_at <= end <= source.size
    and is_white_space(source[source_at..end])
    and @text.bytes[spoken_at..] == source[source_at..end]
    and every i in 0..@phrases.size { @accounts_for_phrase(source, i) }
}

// Judges a phrase and the gap before it. A space may be said between two phrases that touched.
spec fn Speech.accounts_for_phrase(self, source: [u8], index: Int) -> Bool {
  require 0 <= index < @phrases.size

  phrase = @phrases[index]
  if not phrase.source.is_in(source) { return false }
  (source_at, spoken_at) = @ends_before(index)
  gap = source[source_at..phrase.source.start]
  spoken_gap = @text.bytes[spoken_at..phrase.spoken.start]
  is_white_space(gap)
    and (spoken_gap == gap or (index > 0 and gap == "" and spoken_gap == " "))
    and if phrase.kind is :word | :punctuation {
      phrase.spoken.of(@text) == phrase.source.of(source)
    }
}

// Where the phrases before `index` end, in the source and in the speech.
spec fn Speech.ends_before(self, index: Int) -> (Int, Int) {
  last = @phrases.get(index - 1) else return (0, 0)
  (last.source.end, last.spoken.end)
}

// Returns what's said for one of this speech's phrases. Another speech's phrase may panic.
pub fn Speech.words(self, phrase: Phrase) -> Str {
  from self
  require @text.slice(phrase.spoken.start, phrase.spoken.end) is not none

  @text[phrase.spoken.start..phrase.spoken.end]
}

internal fn empty() -> Speech { Speech { text: "", phrases: [] } }

// Each `add` method accounts for one more span of `source`, which is the text that's being read.
internal fn Speech.add_space(edit self, source: Str, span: Span) {
  proved require span.is_in(source) and is_white_space(span.of(source))
  proved require @accounts_for(source, span.start)
  claim @accounts_for(source, span.end)

  proof white_space_is_speakable(source[span.start..span.end])
  proof utf8_chars_join(source.bytes[@ends_before(@phrases.size).0..span.start], span.of(source))
  write(edit @text, source[span.start..span.end])
}

internal fn Speech.add_phrase(
  edit self,
  source: ProofOnly<List<u8>>,
  span: Span,
  kind: Kind,
  words: Str,
  is_hinted: Bool = false,
) {
  proved require span.start < span.end and span.is_in(source) and @accounts_for(source, span.start)
  proved require if kind is :word | :punctuation {
    words == span.of(source) and is_speakable(words)
  }

  claim @accounts_for(source, span.end)

  // Without this space, "2+2" would be "twoplustwo".
  if @phrases.last() is some(last) and last.source.end == span.start {
    if last.kind is not :punctuation and kind is not :punctuation { write(edit @text, " ") }
  }

  start = @text.size
  write(edit @text, words)
  @phrases.push(Phrase { kind, source: span, spoken: Span { start, end: @text.size }, is_hinted })
}

// Whether a character is a digit of any script, or another sign for a number, such as ² or ½.
pub fn is_numeral(c: Char) -> Bool {
  if Int(c) < 128 { return c is '0'..='9' }
  unicode.category(c) is :decimal_number | :letter_number | :other_number
}

proof fn white_space_is_speakable(text: Str) {
  require is_white_space(text) and text.size <= Size.max_items()
  claim is_speakable(text)
}

// Appends `words`, with a name in place of each numeral.
fn write(edit text: Text, words: Str) {
  claim if is_speakable(old text) { is_speakable(text) }
  claim (old text).bytes.is_prefix_of(text) and text.is_boundary(old text.size)
  claim if is_speakable(words) { text == old text + words }

  for c in words.chars {
    invariant if is_speakable(words) { is_speakable(_rest) and text + _rest == old text + words }

    if is_numeral(c) { text.add(digit_name(unicode.digit_value(c))) } else { text.push_char(c) }
  }
}

table digit_name(value: Int?) -> Str {
  some(0) => "zero"
  some(1) => "one"
  some(2) => "two"
  some(3) => "three"
  some(4) => "four"
  some(5) => "five"
  some(6) => "six"
  some(7) => "seven"
  some(8) => "eight"
  some(9) => "nine"
  else    => "numeral"
}
