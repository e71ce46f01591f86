// The two guesses that what's written like a unit is a word: the preposition in "5 in the morning",
// and the capital that starts "5 L-shaped desks".

part of measurements

// Reads the unit of the number that starts at `amount`, unless either guess rules it out.
fn eat_likely_unit(edit cursor: Cursor, amount: Cursor, settings: Settings) -> Unit? {
  claim cursor.is_from(old cursor)

  eat_unit_unless_preposition(
    edit cursor,
    amount,
    settings,
    end => not is_after_compound_letter(end, settings),
  )
}

fn eat_unit_unless_preposition(
  edit cursor: Cursor,
  amount: Cursor,
  settings: Settings,
  may_end: fn(Cursor) -> Bool,
) -> Unit? {
  claim cursor.is_from(old cursor)

  if not eat_link_to_unit(edit cursor, settings) or is_preposition(cursor, amount) { return none }
  eat_unit(edit cursor, settings.units, end => may_end(end))
}

// Whether the cursor is at the "in" of "5 in the morning", and not that of "5 in long".
fn is_preposition(word: Cursor, amount: Cursor) -> Bool {
  if word.peek().text != "in" or word.peek(-1).shape is :digits { return false }
  end = word.moved(1)
  if is_spaced_before_compound(end) and not cue_before(amount).allows_compound { return true }

  after = context.next(end)
  if is_one_of(after.text, "long wide tall high deep thick") {
    return has_noun_after_adjective(end) and not cue_before(amount).allows_noun
  }

  is_inch = after.text is "." | ")" | "²" | "³" | "×" | "x" | "X"
    or (not after.is_alphanumeric() and cue_before(amount).allows_pause)
  not is_inch
}

// What comes before an amount, and where that lets its "in" be inches: before a compound, as in "a
// 5 in long-handled brush", before an adjective and its noun, as in "a 5 in long nail", or before
// any pause, as in "5 ft 1 in,".
table InchCue     | allows_compound: Bool | allows_noun: Bool | allows_pause: Bool {
  ft              | true                  | true              | true
  ft_with_capital | true                  | true              | false
  article         | true                  | true              | false
  other_feet      | true                  | false             | false
  other           | false                 | false             | false
}

fn cue_before(amount: Cursor) -> InchCue {
  back = if amount.peek(-1).shape is :gap { -2 } else { -1 }
  (last, before) = (amount.peek(back).text, amount.peek(back - 1))
  if last == "ft" { return :ft }
  if last.equals_no_case_ascii("ft") { return :ft_with_capital }
  if is_one_of(last, "a an") { return :article }

  is_feet = is_one_of(last, "foot feet")
    or (last == "." and before.text == "ft")
    or (last is "'" | "’" | "′" and before.shape is :digits)
  if is_feet { :other_feet } else { :other }
}

// Whether the "in" before the cursor is like that of "400 in long-term care".
fn is_spaced_before_compound(end: Cursor) -> Bool {
  end.peek(-2).shape is :gap
    and context.next(end).shape is :letters
    and end.peek(2).is_any_hyphen()
    and end.peek(3).shape is :letters
}

// Whether the "in" before the cursor is like that of "20 in high school".
fn has_noun_after_adjective(end: Cursor) -> Bool {
  var cursor = copy end
  _ = cursor.eat_gap() and cursor.eat(cursor.peek().text)
  noun = context.next(cursor)
  noun.shape is :letters and noun.text != "x" and not context.is_small_word(noun.text)
}

// A long chain isn't searched to its end from each of its letters.
const most_letters_ahead = 8

// Whether the cursor is just past the lone capital of " L-shaped" or " W-2", and not that of
// " V-12 V". In " W-2 W-4", the last letter settles the first.
fn is_after_compound_letter(end: Cursor, settings: Settings) -> Bool {
  var cursor = copy end
  for _ in 0..most_letters_ahead {
    letter = cursor.peek(-1)
    is_lone =
      cursor.peek(-2).shape is :gap and letter.is_capitalized() and letter.text.char_count() == 1
    if not is_lone or not cursor.peek().is_any_hyphen() { return false }
    cursor.advance()
    if cursor.peek().shape is :letters { return true }
    if cursor.peek().shape is not :digits { return false }

    // The s of "W-2s" is no unit, but the "volts" of "V-12 volts" is one.
    amount = copy cursor
    if plurals.read(amount, settings.region) is not none { return true }
    if eat_scaled_quantity(edit cursor, settings.region) is none { return true }
    word = context.next(cursor)
    if context.is_plural_noun(word) and settings.unit_plurals.has(word.text) { return false }

    // The next pass judges this unit's own letter.
    if eat_unit_unless_preposition(edit cursor, amount, settings, _ => true) is none { return true }
  }

  false
}
