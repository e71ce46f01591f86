// Tokens that need no context: words, marks, and whatever fits no class.

import ./reading { Reading }
import ../speech { is_numeral }
import ../text/cursor { Cursor }
import ../words/characters

pub fn read(start: Cursor) -> Reading {
  end = start.token_end()
  token = start.text_until(end)
  if end.index > start.index + 1 or token.char_list().any(is_numeral) {
    return Reading(:spelled, characters.spell(token), end)
  }

  if start.peek().shape is :letters { return Reading(:word, token, end) }
  if characters.symbol_words(token) is some(words) { return Reading(:symbol, words, end) }
  Reading(:punctuation, token, end)
}
