// Tokens that need no context: words, marks, and whatever fits no class.

import unicode
import ./amounts
import ./reading { Reading }
import ../speech { is_numeral }
import ../text/cursor { Cursor }
import ../words/characters

pub fn read(start: Cursor) -> Reading {
  require not start.is_at_end()
  claim start.index < result.end <= start.pieces.size and result.is_faithful(start)

  end = start.token_end()
  token = start.text_until(end)
  if end.index > start.index + 1 or token.char_list().any(is_numeral) {
    return Reading(:spelled, characters.spell(token), end)
  }

  if start.peek().shape is :letters { return Reading(:word, token, end) }
  if characters.symbol_words(token) is some(words) { return Reading(:symbol, words, end) }
  if comparison_words(token) is some(words) and is_comparison(start) {
    return Reading(:symbol, words, end)
  }

  Reading(:punctuation, token, end)
}

table comparison_words(mark: Str) -> Str? {
  "<"  => "less than"
  ">"  => "greater than"
  "~"  => "about"
  else => none
}

// These marks are spoken before an amount, but not in "<b>5" or "--> 5", or where ">" quotes a
// line.
fn is_comparison(start: Cursor) -> Bool {
  require not start.is_at_end()

  if not is_before_amount(start.moved(1)) { return false }
  before = start.peek(-1)
  start.peek().text != ">"
    or not (before.shape is :letters | :edge or before.has_line_feed() or before.text == "--")
}

fn is_before_amount(end: Cursor) -> Bool {
  var cursor = copy end
  _ = cursor.eat_gap()
  _ = cursor.eat_any(amounts.minus_signs)
  if cursor.eat_any([".", ","]) { return cursor.peek().shape is :digits }
  first = cursor.peek().text.first_chars(1).char_list()
  first.any(c => is_numeral(c) or unicode.category(c) is :currency_symbol)
}
