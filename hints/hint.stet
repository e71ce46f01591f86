// What a caller says about a span, and the rules for where a span may lie.

import unicode
import ../region { DateOrder }
import ../speech { Span }

pub data Hint { span: Span, way: Way }

pub type Way =
  | characters        // One by one, with a comma for white space.
  | number            // A count, in digits or Roman.
  | ordinal           // A whole number with or without its ending, or a Roman numeral.
  | year              // From 1000 to 2999, in digits or Roman.
  | date(DateOrder?)  // A date or a range of days. With no order, the region's is used.
  | fraction          // A fraction or a mixed number.
  | measurement       // An amount and a unit.
  | duration          // Minutes and seconds, or hours, minutes and seconds, with colons between.
  | words(Text)       // The caller's own, said as given.

// `index` is the faulty hint's place in the caller's list, counting from 0.
pub data InvalidHint { index: Size, reason: HintFault }

pub table HintFault | message: Str {
  empty             | "its span is empty"
  backward          | "its span ends before it starts"
  outside_text      | "its span goes past the end of the text"
  white_space       | "its span has white space at one end"
  cuts_character    | "an edge cuts a character"
  between_letters   | "an edge falls between two letters"
  between_digits    | "an edge falls between two digits"
  overlap           | "it overlaps another hint"
  does_not_fit      | "its span can't be read in its way"
  no_words          | "its words are blank"
  digit_in_words    | "its words have a digit, which has to be written as a word"
}

pub InvalidHint is Shown {
  fn text(self) -> Text { "hint {@index} was refused, because {@reason.message}" }
}

// Checks every span, and returns the hints' indexes in the order of the text.
pub fn in_order(source: Str, hints: [Hint]) -> List<Int> fails InvalidHint {
  claim if succeeds {
    result.size == hints.size and every index in result { 0 <= index < hints.size }
  }

  claim if succeeds {
    every index in 0..hints.size { result.has(index) }
  }

  claim if succeeds {
    every hint in hints { hint.span.start < hint.span.end and hint.span.is_in(source) }
  }

  claim if succeeds {
    every i in 1..result.size { hints[result[i - 1]].span.end <= hints[result[i]].span.start }
  }

  for index, hint in hints {
    if span_fault(source, hint.span) is some(reason) { fail InvalidHint { index, reason } }
  }

  order = hints.sorted_indexes((a, b) => a.span.start < b.span.start)
  var last_end = 0
  for i, index in order {
    invariant last_end == if i == 0 { 0 } else { hints[order[i - 1]].span.end }
    invariant every j in 1..i { hints[order[j - 1]].span.end <= hints[order[j]].span.start }

    span = hints[index].span
    if span.start < last_end { fail InvalidHint { index, reason: :overlap } }
    fault = edge_fault(source[last_end..], span.start - last_end)
      else edge_fault(source[span.start..], span.end - span.start)
    if fault is some(reason) { fail InvalidHint { index, reason } }
    last_end = span.end
  }

  order
}

fn span_fault(source: Str, span: Span) -> HintFault? {
  if span.start == span.end { return :empty }
  if span.start > span.end { return :backward }
  if span.end > source.size { return :outside_text }
  written = source.slice(span.start, span.end) else return :cuts_character
  if unicode.trim(written).size < written.size { :white_space } else { none }
}

// Judges the edge at `offset`. `text` starts at the edge before, so that a long row of flags isn't
// searched again from each hint.
fn edge_fault(text: Str, offset: Size) -> HintFault? {
  require text.is_boundary(offset)

  if offset == 0 or offset == text.size { return none }
  if unicode.grapheme_start(text, offset) != offset { return :cuts_character }

  // A letter may have accents after it, so each side is judged by its first code point.
  before = text[unicode.grapheme_start(text, offset - 1)..]
  sides = before.first_chars(1).char_list() + text[offset..].first_chars(1).char_list()
  if sides.all(unicode.is_letter) { return :between_letters }
  if sides.all(unicode.is_digit) { :between_digits } else { none }
}
