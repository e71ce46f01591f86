// Cuts text into pieces: runs of letters, runs of digits, white space and marks. A token, such as
// "$3.50", is made of one or more of them.

import unicode

pub type Shape =
  | letters
  | digits        // ASCII digits.
  | other_digits  // Decimal digits of any other script.
  | gap           // White space that a phrase may continue across.
  | wide_gap      // White space with a tab or a blank line, which ends a phrase.
  | mark          // Anything else.
  | edge          // What lies beyond either end of the text.

// `start` is the piece's byte offset in the text.
pub data Piece { shape: Shape, text: Str, start: Size }

pub fn Piece.is_alphanumeric(self) -> Bool { @shape is :letters | :digits | :other_digits }

pub fn Piece.is_blank(self) -> Bool { @shape is :gap | :wide_gap | :edge }

pub fn Piece.is_capitalized(self) -> Bool {
  @shape is :letters and @text.first_chars(1).char_list().all(unicode.is_upper)
}

pub fn Piece.is_lower_case(self) -> Bool { @shape is :letters and not @is_capitalized() }

// Unicode counts "%", the slash and the primes as punctuation, but they belong with an amount.
pub fn Piece.is_punctuation(self) -> Bool {
  first_char(@text) is some(c)
    and unicode.category(c).label.starts_with("P")
    and c is not '%' | '‰' | '/' | '′' | '\u{2033}'
}

pub fn split(source: Str) -> List<Piece> {
  claim every i, piece in result {
    piece.start < source.size and every j in 0..i { result[j].start < piece.start }
  }

  var pieces = List<Piece>(), start = 0
  while start < source.size {
    (shape, size) = first_piece(source[start..])
    pieces.push(Piece { shape, text: source[start..start + size], start })
    start += size
  }

  pieces
}

// Returns the shape and the size in bytes of the piece that `text` begins with.
fn first_piece(text: Str) -> (Shape, Size) {
  claim result.1 > 0

  first = first_char(text) else panic("there's text left")
  if unicode.is_letter(first) { return (:letters, word_size(text)) }
  if first.is_digit() { return (:digits, run_size(text, c => c.is_digit())) }
  if is_other_digit(first) { return (:other_digits, run_size(text, is_other_digit)) }
  if is_space(first) {
    size = run_size(text, is_space)
    is_wide = text[..size].has('\t') or text[..size].count("\n") > 1
    return (if is_wide { :wide_gap } else { :gap }, size)
  }

  // These are single marks, so that "..." isn't taken for a decimal point, or "--" for a minus.
  if first is '.' | '-' | '*' | '_' | '=' | '#' { return (:mark, run_size(text, c => c == first)) }
  (:mark, if text.starts_with("://") { 3 } else { first.utf8_size() })
}

// A word keeps its accents, and the apostrophes and soft hyphens between its letters.
fn word_size(text: Str) -> Size {
  claim result > 0

  var size = run_size(text, is_letter_or_accent)
  while first_char(text[size..]) is some(link) and is_word_link(link) {
    rest = text[size + link.utf8_size()..]
    if not (first_char(rest) is some(next) and unicode.is_letter(next)) { break }
    size += link.utf8_size() + run_size(rest, is_letter_or_accent)
  }

  size
}

fn first_char(text: Str) -> Char? {
  var rest = text
  rest.next_char()
}

// Returns the size of the first character together with those after it that belong.
fn run_size(text: Str, belongs: fn(Char) -> Bool) -> Size {
  var rest = text
  first = rest.next_char() else panic("there's text left")
  first.utf8_size() + unicode.split_prefix_where(rest, belongs).0.size
}

fn is_letter_or_accent(c: Char) -> Bool {
  unicode.is_letter(c) or unicode.category(c) is :nonspacing_mark | :spacing_mark
}

fn is_word_link(c: Char) -> Bool { c is '\'' | '’' | '\u{ad}' | '\u{200c}' | '\u{200d}' }

fn is_other_digit(c: Char) -> Bool { unicode.is_digit(c) and not c.is_digit() }

fn is_space(c: Char) -> Bool {
  c.is_space() or unicode.category(c) is :space_separator | :line_separator | :paragraph_separator
}
