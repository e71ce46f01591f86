// The names of single characters.

import unicode
import ../speech { is_numeral }

// Reads a token character by character. Digits are left for Speech to name.
pub fn spell(token: Str) -> Text {
  // A token such as "10 000x" has a space in it.
  unicode.graphemes(token)
    .filter(character => not unicode.trim(character).is_empty())
    .map(name)
    .join(" ")
}

fn name(character: Str) -> Text {
  if mark_name(character) is some(known) { return known }

  // A letter is a capital, since a synthesizer would take a lone "a" for the article.
  if not character.char_list().any(is_numeral) { return character.upper_ascii() }

  // A numeral such as ⑫ or ½ stands for plain characters.
  plain = unicode.nfkd(character).char_list().map(c => copy (mark_name("{c}") else "{c}")).join(" ")
  if "⁰¹²³⁴⁵⁶⁷⁸⁹".contains(character) { return "superscript {plain}" }
  if "₀₁₂₃₄₅₆₇₈₉".contains(character) { return "subscript {plain}" }
  plain
}

// What a mark is called inside a token.
table mark_name(mark: Str) -> Str? {
  "."               => "dot"
  ","               => "comma"
  ":"               => "colon"
  "-" or "–"        => "dash"
  "/" or "\u{2044}" => "slash"
  "\\"              => "backslash"
  "'" or "’"        => "apostrophe"
  "_"               => "underscore"
  "*"               => "star"
  "@"               => "at"
  "#"               => "hash"
  "$"               => "dollar sign"
  "%"               => "percent"
  "^"               => "caret"
  "°"               => "degree sign"
  "?"               => "question mark"
  "&"               => "ampersand"
  "+"               => "plus"
  "~"               => "tilde"
  "="               => "equals"
  else              => none
}

// What's said for a mark that stands by itself. Any other mark is punctuation.
pub table symbol_words(mark: Str) -> Str? {
  "&"         => "and"
  "@"         => "at"
  "%"         => "percent"
  "+"         => "plus"
  "−"         => "minus"
  "⁻"         => "superscript minus"
  "±"         => "plus or minus"
  "×"         => "times"
  "÷"         => "divided by"
  "="         => "equals"
  "≠" or "!=" => "does not equal"
  "≈"         => "approximately"
  "≤" or "<=" => "less than or equal to"
  "≥" or ">=" => "greater than or equal to"
  "°"         => "degrees"
  "§"         => "section"
  "¶"         => "paragraph"
  "©"         => "copyright"
  "$"         => "dollar sign"
  "£"         => "pound sign"
  "€"         => "euro sign"
  "¥"         => "yen sign"
  else        => none
}
