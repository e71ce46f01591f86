// What's proved of a draft's parts, and the lemmas that it takes.

part of draft

// Whether a part is a span of the source, and is said as written if it's a word or punctuation.
pub spec fn Part.is_sound(self, source: [u8]) -> Bool {
  @span.start < @span.end
    and @span.is_in(source)
    and if @kind is :word | :punctuation { @words == @span.of(source) and is_speakable(@words) }
}

pub spec fn Part.is_hinted(self) -> Bool { @origin is :hinted(_) }

// Whether the parts are in order, and hold all of the source before `end` but its white space.
pub spec fn cover(parts: [Part], source: [u8], end: Int) -> Bool {
  is_blank(source, end_before(parts, parts.size), end) and every i, part in parts {
    part.is_sound(source) and is_blank(source, end_before(parts, i), part.span.start)
  }
}

pub spec fn end_before(parts: [Part], index: Int) -> Int {
  if 0 < index <= parts.size { parts[index - 1].span.end } else { 0 }
}

spec fn is_blank(source: [u8], start: Int, end: Int) -> Bool {
  start <= end
    and source.is_boundary(start)
    and source.is_boundary(end)
    and is_white_space(source[start..end])
}

pub spec fn are_hinted_in_order(parts: [Part], source: [u8]) -> Bool {
  every i, part in parts {
    part.is_hinted() and part.is_sound(source) and end_before(parts, i) <= part.span.start
  }
}

// Whether `parts` differ from `before` only in what's said.
pub spec fn are_reworded(parts: [Part], before: [Part], source: [u8]) -> Bool {
  parts.size == before.size and every i, part in parts {
    part.span == before[i].span
      and part.is_hinted() == before[i].is_hinted()
      and part.is_sound(source)
  }
}

// Whether `parts` have the hinted parts that `before` has, in the same places, and no others.
pub spec fn have_same_hints(parts: [Part], before: [Part]) -> Bool {
  (every i, part in before {
    if part.is_hinted() { i < parts.size and identical(parts[i], part) }
  })
    and every i, part in parts {
      if part.is_hinted() { i < before.size and identical(before[i], part) }
    }
}

// Whether `parts` are `before` and then some that aren't hinted.
spec fn adds_no_hint(parts: [Part], before: [Part]) -> Bool {
  parts.size >= before.size and every i, part in parts {
    if i < before.size { identical(part, before[i]) } else { not part.is_hinted() }
  }
}

proof fn blank_part(source: Str, from: Int, to: Int, start: Int, end: Int) {
  require is_blank(source, from, to) and from <= start <= end <= to
  require source.is_boundary(start) and source.is_boundary(end)
  claim is_blank(source, start, end)

  utf8_chars_join(source[from..start], source[start..to])
  utf8_chars_join(source[start..end], source[end..to])
}

proof fn blank_join(source: Str, start: Int, middle: Int, end: Int) {
  require is_blank(source, start, middle) and is_blank(source, middle, end)
  claim is_blank(source, start, end)

  utf8_chars_join(source[start..middle], source[middle..end])
}

proof fn speakable_part(text: Str, span: Span) {
  require is_speakable(text) and span.is_in(text)
  claim is_speakable(text[span.start..span.end])

  utf8_chars_join(text[..span.start], text[span.start..])
  utf8_chars_join(text[span.start..span.end], text[span.end..])
}

// The ends of the white space before a speech's phrase, or after its last.
spec fn gap_start(speech: Speech, index: Int) -> Int {
  if 0 < index <= speech.phrases.size { speech.phrases[index - 1].source.end } else { 0 }
}

spec fn gap_end(speech: Speech, index: Int, size: Int) -> Int {
  if 0 <= index < speech.phrases.size { speech.phrases[index].source.start } else { size }
}

proof fn phrase_is_sound(speech: Speech, source: Str, index: Int) {
  require speech.accounts_for(source, source.size) and 0 <= index < speech.phrases.size

  spec phrase = speech.phrases[index]
  claim phrase.source.is_in(source) and is_speakable(speech.words(phrase))
  claim if phrase.kind is :word | :punctuation { speech.words(phrase) == phrase.source.of(source) }

  speakable_part(speech.text, phrase.spoken)
}

// Parts that reach `start` also reach `end`, if all that's between is in one of a speech's gaps.
proof fn cover_gap(parts: [Part], source: Str, speech: Speech, index: Int, start: Int, end: Int) {
  require speech.accounts_for(source, source.size) and 0 <= index <= speech.phrases.size
  require cover(parts, source, start) and source.is_boundary(end)
  require start == end
    or gap_start(speech, index) <= start <= end <= gap_end(speech, index, source.size)
  claim cover(parts, source, end)

  if start < end {
    blank_part(source, gap_start(speech, index), gap_end(speech, index, source.size), start, end)
    blank_join(source, end_before(parts, parts.size), start, end)
  }
}

// The same goes for a whole gap of the speech that was made from just `span`.
proof fn cover_inner_gap(parts: [Part], source: Str, span: Span, speech: Speech, index: Int) {
  require span.is_in(source) and 0 <= index <= speech.phrases.size

  spec size = span.end - span.start

  require speech.accounts_for(source[span.start..span.end], size)

  spec start = span.start + gap_start(speech, index)
  spec end = span.start + gap_end(speech, index, size)

  require cover(parts, source, start)

  claim cover(parts, source, end)

  blank_join(source, end_before(parts, parts.size), start, end)
}
