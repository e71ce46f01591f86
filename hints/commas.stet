// Parts two numbers that a hint has left side by side, where they'd be heard as one.

import unicode
import ./draft { Part }
import ../classes/side_by_side

pub fn add(source: ProofOnly<List<u8>>, edit parts: [Part]) {
  proved require draft.cover(parts, source, source.size)
  claim draft.are_reworded(parts, old parts, source)

  for i in 0..parts.size {
    if needs_comma(parts[i..]) { parts[i].words.add(",") }
  }
}

// Judges the first of `parts`.
fn needs_comma(parts: [Part]) -> Bool {
  claim if result { parts.size > 0 and parts[0].kind is not :word | :punctuation }

  // A listener doesn't hear the hyphen of "twenty-five".
  has_hyphen = parts is [left, hyphen, right, ..]
    and hyphen.words == "-"
    and left.span.end == hyphen.span.start
    and hyphen.span.end == right.span.start
  neighbors = parts.first_items(if has_hyphen { 3 } else { 2 })
  [first, .., next] = neighbors else return false
  if neighbors.all(part => part.origin is :kept) or first.words.ends_with(",") { return false }

  ending = side_by_side.ending_of(first.kind, first.words.lower_ascii()) else return false

  // Without hints too, the word in "5 Point Road" is no decimal mark.
  if ending is :other and next.kind is :word { return false }
  ending.runs_into(next.kind, first_word(next))
}

// A phrase's words may have marks of their own, as "five, six" has.
fn first_word(part: Part) -> Text {
  unicode.split_prefix_where(unicode.trim(part.words), c => unicode.is_letter(c) or c.is_digit()).0
}
