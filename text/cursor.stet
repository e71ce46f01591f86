// A position among a text's pieces. It's cheap to copy, so code tries a pattern on a copy, and
// drops the copy if the pattern isn't there.

import ./pieces { Piece, are_digits }

pub type Cursor { pub readonly pieces: [Piece], pub readonly index: Size }
  where index <= pieces.size

pub fn Cursor.new(pieces: [Piece]) -> Cursor { Cursor { pieces, index: 0 } }

// No class looks further than this from where it is.
pub type Offset = Int where -8 <= it <= 8

// Returns the next piece, or one that's further ahead. With -1, it's the one just passed.
pub fn Cursor.peek(self, ahead: Offset = 0) -> Piece {
  @pieces.get(@index + ahead) else pieces.edge()
}

// Whether this cursor is in the same text as `start`, and no further back.
pub spec fn Cursor.is_from(self, start: Cursor) -> Bool {
  identical(@pieces, start.pieces) and @index >= start.index
}

pub fn Cursor.is_at_end(self) -> Bool { @index == @pieces.size }

pub fn Cursor.text_until(self, end: Cursor) -> Text {
  require @index <= end.index <= @pieces.size

  @pieces[@index..end.index].map(piece => piece.text).join("")
}

pub fn Cursor.at(self, index: Size) -> Cursor {
  require index <= @pieces.size

  Cursor { pieces: @pieces, index }
}

// Moves to the first piece that starts at or after a byte offset.
pub fn Cursor.at_offset(self, offset: Size) -> Cursor {
  @at(@pieces.partition_point(piece => piece.start < offset))
}

pub fn Cursor.moved(self, count: Offset) -> Cursor {
  require 0 <= @index + count <= @pieces.size

  @at(@index + count)
}

pub fn Cursor.advance(edit self) {
  require not @is_at_end()

  @index += 1
}

// Runs `read`, and moves back again if it finds nothing.
pub fn Cursor.attempt<T>(edit self, read: fn(edit Cursor) -> T?) -> T? {
  start = copy self
  found = read(edit self)
  if found is none { self = start }
  found
}

// Each `eat` method moves past the next piece if it's the one that's asked for.
pub fn Cursor.eat(edit self, text: Str) -> Bool { @eat_if(@peek().text == text) }

pub fn Cursor.eat_any(edit self, texts: [Str]) -> Bool { @eat_if(texts.has(@peek().text)) }

pub fn Cursor.eat_any_case(edit self, text: Str) -> Bool {
  @eat_if(@peek().text.equals_no_case_ascii(text))
}

pub fn Cursor.eat_gap(edit self) -> Bool { @eat_if(@peek().shape is :gap) }

pub fn Cursor.eat_dash(edit self) -> Bool { @eat_any(["-", "–"]) }

pub fn Cursor.eat_ordinal_ending(edit self) -> Bool { @eat_if(@is_ordinal_ending(0)) }

pub fn Cursor.eat_digits(edit self) -> Str? {
  claim if result is some(digits) { digits.size > 0 and are_digits(digits) }

  piece = @peek()
  if @eat_if(piece.shape is :digits) { piece.text } else { none }
}

// Reads a number that's written with `fewest` to `most` digits.
pub fn Cursor.eat_int(edit self, fewest: Int, most: Int) -> Int? {
  claim if result is some(n) { parsed_int((old self).peek().text) == n }
  claim if result is some(n) { 0 <= n and (most > 2 or n <= 99) }

  piece = @peek()
  if @eat_if(piece.shape is :digits and fewest <= piece.text.size <= most) {
    piece.text.to_int()
  } else {
    none
  }
}

fn Cursor.eat_if(edit self, is_wanted: Bool) -> Bool {
  if not is_wanted or @is_at_end() { return false }
  @advance()
  true
}

// Whether a piece is like the "th" of "30th", in either case. Any ending will do for any number.
pub fn Cursor.is_ordinal_ending(self, ahead: Offset) -> Bool {
  require -2 <= ahead <= 0

  [first, second] = @peek(ahead).text.bytes else return false
  (first.lower_ascii(), second.lower_ascii()) is ('s', 't') | ('n', 'd') | ('r', 'd') | ('t', 'h')
    and @peek(ahead - 1).shape is :digits
}

pub fn Cursor.is_after_ordinal(self) -> Bool { @is_ordinal_ending(-1) }

// Whether a token may end here. It may before the period in "3.", but not in "3.4".
pub fn Cursor.is_at_break(self) -> Bool {
  (before, here, after) = (@peek(-1), @peek(), @peek(1))
  if here.is_alphanumeric() { return false }
  if not after.is_alphanumeric() { return true }

  // The 30 in "10:30 250 000" ends a token of its own, and the rest is a number without it.
  if here.is_in_number {
    return @is_after_last_field() and not after.text.starts_with("0")
  }

  match here.text {
    "-" | "–" | "/" => @is_bare_word(-1) or @is_bare_word(1)
    "," | ":" => before.shape is not :digits or after.shape is not :digits
    "'" | "’" => after.text == "s"
    // This is a sentence that has lost the space before it.
    "." => before.text.size > 1
      and after.is_capitalized()
      and after.text != after.text.upper_ascii()
    "://" | "\\" | "_" | "*" | "@" | "#" | "$" | "%" | "^" | "°" => false
    else => true
  }
}

// Whether the piece just passed ends a longer token, such as "Q1", "3/15" or "10:30".
fn Cursor.is_after_last_field(self) -> Bool {
  @peek(-2).shape is :letters or (@peek(-2).text is ":" | "/" | "-" and @peek(-3).is_alphanumeric())
}

// Whether a piece is a single ordinary, no-break, narrow no-break or thin space, with digits on
// each side.
pub fn Cursor.is_at_space_between_digits(self, ahead: Offset) -> Bool {
  require -1 <= ahead <= 1

  @peek(ahead - 1).shape is :digits
    and @peek(ahead).text is " " | "\u{a0}" | "\u{202f}" | "\u{2009}"
    and @peek(ahead + 1).shape is :digits
}

// Whether a token may start here. One may at the "b" in "a, b", but not in "a_b".
pub fn Cursor.starts_token(self) -> Bool {
  if @peek(-1).is_alphanumeric() { return false }
  not @peek(-2).is_alphanumeric() or @moved(-1).is_at_break()
}

// Whether a piece is made of letters, and touches no digit.
fn Cursor.is_bare_word(self, ahead: Offset) -> Bool {
  require -1 <= ahead <= 1

  @peek(ahead).shape is :letters
    and not @peek(ahead - 1).is_alphanumeric()
    and not @peek(ahead + 1).is_alphanumeric()
}

// Returns the end of the token that starts here.
pub fn Cursor.token_end(self) -> Cursor {
  require not @is_at_end()
  claim result.index > @index

  var end = @moved(1)
  if not @peek().is_alphanumeric() { return end }
  if end.peek().text == "://" or (@peek().text == "www" and not end.is_at_break()) {
    return end.address_end()
  }

  while not end.is_at_end() and not end.is_at_break() { end.advance() }
  end
}

// A web address holds marks that would end any other token. Those at its end are punctuation.
fn Cursor.address_end(self) -> Cursor {
  claim result.index >= @index

  var end = @index, at = @index
  while at < @pieces.size and not @pieces[at].is_blank() {
    at += 1
    if @pieces[at - 1].is_alphanumeric() { end = at }
  }

  @at(end)
}
