// Cuts text into pieces: runs of letters, runs of digits, white space and marks. A token, such as
// "$3.50", is made of one or more of them.

import unicode
import ../speech { is_white_space }

pub type Shape =
  | letters
  | digits        // ASCII digits.
  | other_digits  // Decimal digits of any other script.
  | gap           // White space that a phrase may continue across.
  | wide_gap      // White space with a tab or a blank line, which ends a phrase.
  | mark          // Anything else.
  | edge          // What lies beyond either end of the text.

pub type Piece {
  pub readonly shape: Shape,
  pub readonly text: Str,
  pub readonly start: Size,                 // The byte offset in the text.
  pub readonly is_in_number: Bool = false,  // Whether it's a space like that of "10 000".
}
  claim fits_shape(@text, @shape)

spec fn fits_shape(text: [u8], shape: Shape) -> Bool {
  match shape {
    :edge => text.size == 0
    :digits => text.size > 0 and are_digits(text)
    :gap | :wide_gap => text.size > 0 and is_white_space(text)
    :letters | :other_digits | :mark => text.size > 0
  }
}

pub spec fn are_digits(text: [u8]) -> Bool {
  every byte in text { byte.is_digit() }
}

pub fn edge() -> Piece { Piece { shape: :edge, text: "", start: 0 } }

pub fn Piece.is_alphanumeric(self) -> Bool { @shape is :letters | :digits | :other_digits }

pub fn Piece.is_blank(self) -> Bool { @shape is :gap | :wide_gap | :edge }

// Whether it's white space with no blank line. A tab ends a phrase, but a listener doesn't hear it.
pub fn Piece.is_space_in_paragraph(self) -> Bool {
  @shape is :gap or (@shape is :wide_gap and @text.count("\n") <= 1)
}

// This is how most rules find a new line, and it's line feeds that make a blank one.
pub fn Piece.has_line_feed(self) -> Bool { @text.has('\n') }

// This also finds a lone carriage return and Unicode's other breaks. Only the rule for a lone I
// uses it, so the two can't be swapped without changing answers.
pub fn Piece.has_any_line_break(self) -> Bool {
  @is_blank() and @text.char_list().any(c => c is '\n'..='\r' | '\u{85}' | '\u{2028}' | '\u{2029}')
}

// Unicode's own two hyphens count, but no dash does. This is only for telling that a lone I, "in",
// a lone capital or a common fraction is beside a hyphenated word. Where code has "-", it means the
// ASCII hyphen alone, as in a date, a range or "5-kg", so the two can't be swapped either.
pub fn Piece.is_any_hyphen(self) -> Bool { @text is "-" | "\u{2010}" | "\u{2011}" }

pub fn Piece.is_capitalized(self) -> Bool {
  @shape is :letters and @text.first_chars(1).char_list().all(unicode.is_upper)
}

pub fn Piece.is_lower_case(self) -> Bool { @shape is :letters and not @is_capitalized() }

// Unicode counts "%", the slash and the primes as punctuation, but they belong with an amount.
pub fn Piece.is_punctuation(self) -> Bool {
  first_char(@text) is some(c)
    and unicode.category(c).label.starts_with("P")
    and c is not '%' | '‰' | '/' | '′' | '\u{2033}'
}

// Returns a word without the "'s" that it ends in, if it has one.
pub fn without_possessive(word: Str) -> Str {
  rest = word.strip_suffix("s") else word.strip_suffix("S") else return word
  stem = rest.strip_suffix("'") else rest.strip_suffix("’") else return word
  if stem.is_empty() { word } else { stem }
}

// Whether the pieces, end to end, are exactly the source up to `end`.
pub spec fn are_cut_from(pieces: [Piece], source: [u8], end: Int) -> Bool {
  start_of(pieces, 0, end) == 0 and every i, piece in pieces {
    piece.shape is not :edge
      and piece.start + piece.text.size == start_of(pieces, i + 1, end)
      and piece.start + piece.text.size <= end <= source.size
      and piece.text == source[piece.start..piece.start + piece.text.size]
      and source.is_boundary(piece.start)
  }
}

pub spec fn start_of(pieces: [Piece], index: Int, end: Int) -> Int {
  if 0 <= index < pieces.size { pieces[index].start } else { end }
}

pub fn split(source: Str) -> List<Piece> {
  claim are_cut_from(result, source, source.size)
  claim every i, piece in result {
    every j in 0..i { result[j].start < piece.start }
  }

  var pieces = List<Piece>(), start = 0
  while start < source.size {
    // The pieces so far are the source up to `start`.
    invariant are_cut_from(pieces, source, start) and source.is_boundary(start)

    (shape, size) = first_piece(source[start..])
    pieces.push(Piece { shape, text: source[start..start + size], start })
    start += size
  }

  pieces
}

// Takes note that the pieces at `indexes` are spaces inside a number.
pub fn mark_in_number(edit pieces: [Piece], indexes: [Size]) {
  proved require every index in indexes { index < pieces.size }
  claim every i, piece in pieces {
    piece.shape == (old pieces)[i].shape
      and piece.text == (old pieces)[i].text
      and piece.start == (old pieces)[i].start
  }

  for index in indexes { pieces[index].is_in_number = true }
}

const digits = ascii_set("0123456789")

// Returns the shape and the size in bytes of the piece that `text` begins with.
fn first_piece(text: Str) -> (Shape, Size) {
  require not text.is_empty()
  claim 0 < result.1 <= text.size and text.is_boundary(result.1)
  claim result.0 is not :edge and fits_shape(text[..result.1], result.0)

  first = first_char(text) else never
  if unicode.is_letter(first) { return (:letters, word_size(text)) }
  if first.is_digit() { return (:digits, text.bytes.skip(0, digits)) }
  if is_other_digit(first) { return (:other_digits, run_size(text, is_other_digit)) }
  if first.is_space() {
    size = space_size(text)
    is_wide = text[..size].has('\t') or text[..size].count("\n") > 1
    return (if is_wide { :wide_gap } else { :gap }, size)
  }

  // A comparison or an arrow means something other than its two characters do.
  if text.first_bytes(2) is "<=" | ">=" | "!=" | "->" | "=>" { return (:mark, 2) }

  // These are single marks, so that "..." isn't taken for a decimal point, or "--" for a minus.
  if first is '.' | '-' | '*' | '_' | '=' | '#' { return (:mark, run_size(text, c => c == first)) }
  (:mark, if text.starts_with("://") { 3 } else { first.utf8_size() })
}

// A word keeps its accents, and the apostrophes and soft hyphens between its letters.
fn word_size(text: Str) -> Size {
  require not text.is_empty()
  claim 0 < result <= text.size and text.is_boundary(result)

  var size = run_size(text, is_letter_or_accent)
  while first_char(text[size..]) is some(link) and is_word_link(link) {
    rest = text[size + link.utf8_size()..]
    if not (first_char(rest) is some(next) and unicode.is_letter(next)) { break }
    size += link.utf8_size() + run_size(rest, is_letter_or_accent)
  }

  size
}

fn first_char(text: Str) -> Char? {
  var rest = text
  rest.next_char()
}

// Returns the size of the first character together with those after it that belong.
fn run_size(text: Str, belongs: fn(Char) -> Bool) -> Size {
  require not text.is_empty()

  var rest = text
  first = rest.next_char() else never
  first.utf8_size() + unicode.split_prefix_where(rest, belongs).0.size
}

fn is_letter_or_accent(c: Char) -> Bool {
  unicode.is_letter(c) or unicode.category(c) is :nonspacing_mark | :spacing_mark
}

fn is_word_link(c: Char) -> Bool { c is '\'' | '’' | '\u{ad}' | '\u{200c}' | '\u{200d}' }

fn is_other_digit(c: Char) -> Bool { unicode.is_digit(c) and not c.is_digit() }

fn space_size(text: Str) -> Size {
  claim result <= text.size and text.is_boundary(result) and is_white_space(text[..result])
  claim if first_char(text) is some(first) and first.is_space() { result > 0 }

  var size = 0
  while first_char(text[size..]) is some(c) and c.is_space() {
    proof utf8_chars_join(text[..size], text[size..size + c.utf8_size()])
    size += c.utf8_size()
  }

  size
}
