// What a token's neighbors say about it.

import ./cursor { Cursor }
import ./pieces { Piece }

// Whether `word` is among `words`, which have spaces between them, in either case.
pub fn is_one_of(word: Str, words: Str) -> Bool {
  words.words().any(other => other.equals_no_case_ascii(word))
}

// Returns the piece before the cursor, looking past a gap.
pub fn previous(cursor: Cursor) -> Piece {
  cursor.peek(if cursor.peek(-1).shape is :gap { -2 } else { -1 })
}

// Returns the word before the cursor, looking past a gap and the marks in "Mon., " or "Date: ".
pub fn word_before_marks(cursor: Cursor) -> Text {
  var back = if cursor.peek(-1).shape is :gap { -2 } else { -1 }
  if cursor.peek(back).text is "," | ":" { back -= 1 }
  if cursor.peek(back).text == "." and cursor.peek(back - 1).is_capitalized() { back -= 1 }
  cursor.peek(back).text
}

// Returns the piece after the cursor, looking past a gap.
pub fn next(cursor: Cursor) -> Piece {
  cursor.peek(if cursor.peek().shape is :gap { 1 } else { 0 })
}

// Whether a word only holds a sentence together, so that it's neither a noun nor a name.
pub fn is_function_word(word: Str) -> Bool {
  is_one_of(word, """
    a about after ago all also although an and any are as at away be because before both but by
    can could did do does each every for from had has have he her here his how however i if in
    into is it it's its later less more my near no nor not now of off on once only or our over
    per perhaps please plus she since so some than that the their then there these they this
    those though thus to today too under until up was we were what when where which while who why
    with would yes yet you your
    """)
}

// Whether a word is too small to be what the number before it counts.
pub fn is_small_word(word: Str) -> Bool {
  is_function_word(word)
    or is_one_of(word, "between during may might must shall should through till will")
}

pub fn is_name(piece: Piece) -> Bool { piece.is_capitalized() and not is_function_word(piece.text) }

// Whether the cursor comes after "the" or a possessive. "Her" may be an object, so it's left out.
pub fn follows_determiner(cursor: Cursor) -> Bool {
  is_one_of(previous(cursor).text, "the my your his its our their")
    or follows_possessive_name(cursor)
}

// Whether the cursor comes after a word like "Ford's", "Jones'" or "U.S.'s", but not "It's".
fn follows_possessive_name(cursor: Cursor) -> Bool {
  if cursor.peek(-1).shape is not :gap { return false }
  (last, before) = (cursor.peek(-2), cursor.peek(-3))
  if is_apostrophe(last.text) {
    return is_name(before) and before.text.last_bytes(1).equals_no_case_ascii("s")
  }

  if last.text == "s" and is_apostrophe(before.text) {
    return cursor.peek(-4).text == "." and cursor.peek(-5).is_capitalized()
  }

  word = last.text.replace("’", "'")
  (stem, some("s" | "S")) = word.cut_last('\'') else return false

  // "WHO's" is an acronym's, but "WHO'S" is just in capitals.
  is_acronym = stem == stem.upper_ascii() and word.ends_with("s")
  last.is_capitalized() and (is_acronym or not (is_function_word(stem) or is_one_of(stem, "let")))
}

fn is_apostrophe(mark: Str) -> Bool { mark is "'" | "’" }

// Whether a mark looks the same where it opens a quotation or an emphasis as where it closes one.
pub fn is_paired_mark(mark: Str) -> Bool { mark is "\"" | "'" | "`" | "**" | "_" }

// Whether the cursor touches the end of something, as it does after "no", "(no)" or "5%".
pub fn follows_closer(cursor: Cursor) -> Bool {
  if not is_paired_mark(cursor.peek(-1).text) { return is_closer(cursor.peek(-1)) }
  is_closer(cursor.peek(-2)) or cursor.peek(-2).text == "."
}

fn is_closer(piece: Piece) -> Bool {
  piece.is_alphanumeric() or piece.text is ")" | "]" | "}" | "”" | "’" | "%" | "°" | "!" | "?"
}

pub fn is_plural_noun(piece: Piece) -> Bool {
  if not piece.is_lower_case() or is_function_word(piece.text) { return false }
  is_one_of(piece.text, "people men women children feet")
    or (piece.text.ends_with("s") and not ["ss", "us", "is", "'s"].has(piece.text.last_bytes(2)))
}

// Whether the period just before the cursor may end a sentence, as well as an abbreviation.
pub fn ends_sentence(cursor: Cursor) -> Bool {
  var ahead = 0
  if cursor.peek().text is ")" | "]" | "\"" | "”" | "'" | "’" { ahead += 1 }
  if cursor.peek(ahead).shape is :gap { ahead += 1 }
  if cursor.peek(ahead).text is "\"" | "“" | "'" | "‘" { ahead += 1 }
  after = cursor.peek(ahead)

  // An acronym, as in "5 p.m. EST", has its capitals wherever it stands.
  is_acronym = after.text.size > 1 and after.text == after.text.upper_ascii()
  after.shape is :edge | :wide_gap or (after.is_capitalized() and not is_acronym)
}

// Moves past the period after an abbreviation, unless the sentence needs it.
pub fn eat_inner_period(edit cursor: Cursor) {
  if cursor.peek().text == "." and not ends_sentence(cursor.moved(1)) { cursor.advance() }
}

// Gives back the period of a form such as "Rs.", which ends at the cursor, if the sentence needs
// it.
pub fn leave_last_period(edit cursor: Cursor, start: Cursor) {
  claim if (old cursor).is_from(start) { cursor.is_from(start) }

  if cursor.index > start.index and cursor.peek(-1).text == "." and ends_sentence(cursor) {
    cursor = cursor.moved(-1)
  }
}

// Whether the amount between two cursors describes a noun, as in "a 5 kg bag", "the $5 fee" or
// "2 $5 bills". Its unit is then singular.
pub fn is_modifier(start: Cursor, end: Cursor) -> Bool {
  (before, noun) = (previous(start), next(end))
  if before.shape is :digits { return is_plural_noun(noun) }
  if is_one_of(before.text, "a an") {
    return noun.shape is :letters and not is_function_word(noun.text)
  }

  follows_determiner(start) and noun.is_lower_case() and not ends_noun_phrase(noun.text)
}

// Whether a word shows that the amount before it is a noun itself, as in "the $5 she'd lent", "my
// $5 back" or "the $5 raised".
fn ends_noun_phrase(word: Str) -> Bool {
  plain = word.replace("’", "'")
  is_small_word(plain.cut('\'').0)
    or plain.ends_with("n't")
    or word.ends_with("ed")
    or is_one_of(word, "spent paid lost left due")
    or is_one_of(word, """
      above across again against along among around back been behind being below beside beyond
      cannot down either except him itself me neither never onto out them toward towards unless
      upon us via whether whom whose within without
      """)
}
