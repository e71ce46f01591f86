// A lone I after a label or a ruler. The pronoun is an ordinary word, which must never change, so
// the I is a numeral only in a few settings. The exception is where it may have a verb there, and
// isn't in a title.

part of numerals

// `end` is just past the I, and any possessive.
fn may_be_pronoun(lead: Lead, end: Cursor) -> Bool {
  if end.peek(-2).has_any_line_break() { return true }
  has_possessive = end.peek(-1).text != "I"
  if has_possessive { return false }

  war = world_war_at(lead.start)
  has_setting = is_heading(lead, end) or war == :world_war_one or is_before_numeral_ending(end)
  not has_setting or (may_have_verb(lead, end) and not is_in_title(lead, war, end))
}

// What the word before "World War I" makes of it. With an ordinal, the I doesn't number the war.
type WorldWar =
  | world_war_one    // It has no ordinal.
  | first_or_second  // "The Second World War" is a whole name already.
  | other_ordinal    // This includes "2nd".

fn world_war_at(start: Cursor) -> WorldWar? {
  if not is_one_of(start.peek().text, "world") { return none }
  before = context.previous(start).text
  if is_one_of(before, "first second") { return :first_or_second }
  is_in_digits = start.peek(-1).shape is :gap and start.is_ordinal_ending(-2)
  has_ordinal = is_in_digits or numbers.is_ordinal_word(before.lower_ascii())
  if has_ordinal { :other_ordinal } else { :world_war_one }
}

// Whether the lead and the I are all of their line.
fn is_heading(lead: Lead, end: Cursor) -> Bool {
  is_line_edge(lead.start.peek(-1), lead.start.peek(-2)) and is_line_edge(end.peek(), end.peek(1))
}

// Whether a line stops at a piece, given the piece beyond it.
fn is_line_edge(piece: Piece, beyond: Piece) -> Bool {
  piece.has_any_line_break() or (piece.is_blank() and beyond.shape is :edge)
}

// Whether what comes next seldom follows the pronoun.
fn is_before_numeral_ending(end: Cursor) -> Bool {
  if end.peek().is_any_hyphen() { return end.peek(1).shape is :letters }

  var cursor = copy end
  if cursor.peek().is_space_in_paragraph() { cursor.advance() }

  // The period in "I . . . well" isn't a single one.
  if cursor.eat(".") { return context.next(cursor).text != "." }
  if cursor.eat(",") { return is_before_label_and_numeral(cursor) }
  cursor.peek().is_blank()
    or cursor.eat_any([":", ";", "?", "!", ")", "]", "}"])
    or is_one_of(cursor.peek().text, words_after_numeral)
    or is_one_of(cursor.peek().text, plurals_after_numeral)
}

const words_after_numeral = "is has cancer clinical error trial"

// These are apart because, like any plural, they rule out a verb only in lower case.
const plurals_after_numeral = "diabetes trials"

// Whether words like "Scene II" or "World War II" come next.
fn is_before_label_and_numeral(start: Cursor) -> Bool {
  var label = copy start
  _ = label.eat_gap()
  [2, 4].any(size => {
    numeral = label.at(min(label.index + size, label.pieces.size))
    lead = lead_before(numeral) else return false
    lead.kind is :label
      and lead.start.index == label.index
      and value_of(without_possessive(numeral.peek().text).upper_ascii()) is not none
  })
}

fn may_have_verb(lead: Lead, end: Cursor) -> Bool {
  match continuation_at(end) {
    :no_verb => false
    :aside => may_start_clause(lead)
    :possible_verb => true
  }
}

// What follows the I, as it would be if that were the pronoun. Any word may follow a heading or
// "world war I", since those settings don't depend on it.
type Continuation =
  | no_verb        // "Part I.", "a phase I trial" or "world war I veterans".
  | aside          // A verb may come later, as after "the book I;" or "the world war I and".
  | possible_verb  // "The world war I fought", or "Henry I" above "Born in Selby".

fn continuation_at(end: Cursor) -> Continuation {
  var cursor = copy end
  has_gap = cursor.eat_gap()

  // A verb may have a mark before it, as in "the world war I *really* hated".
  has_mark = has_gap and cursor.peek().shape is :mark and cursor.eat(cursor.peek().text)
  next = cursor.peek()
  if next.shape is :edge | :wide_gap { return :no_verb }
  if not has_gap {
    return if next.text is "." | "?" | "!" | "-" { :no_verb } else { :aside }
  }

  if next.shape is not :letters {
    return if has_mark { :aside } else { :possible_verb }
  }

  // The test for a plural also finds a verb such as "covers", which the pronoun can't have.
  is_plural = context.is_plural_noun(next) and not is_one_of(next.text, adverbs_like_plurals)
  if is_plural or is_one_of(next.text, words_after_numeral) { return :no_verb }
  if is_one_of(next.text, words_of_asides) { :aside } else { :possible_verb }
}

const adverbs_like_plurals = "afterwards always besides nowadays oftentimes sometimes"
const words_of_asides = "a and at by from he in it of on or she the they to we who whose with"

// Whether a clause is likely to follow the lead, as it does "the last book" or "I told Mary".
fn may_start_clause(lead: Lead) -> Bool {
  before = previous_word_start(lead.start) else return false
  word = before.peek().text
  if is_one_of(word, "assured promised tell telling told") { return true }

  has_adjective = lead.start.peek().is_lower_case() and not context.is_small_word(word)
  is_one_of(word, determiners)
    or (has_adjective and is_one_of(context.previous(before).text, determiners))
}

const determiners = "a an any each every her his its my one our some that the their this which your"

// Whether what comes before the I makes it part of a title, even with a verb after it.
fn is_in_title(lead: Lead, war: WorldWar?, end: Cursor) -> Bool {
  if not lead.start.peek().is_capitalized() { return false }
  if war is some(name) { return name is not :first_or_second }
  before = context.previous(lead.start)

  // Only a heading has such a verb: "Henry I" above "was born", but not "Mary I" above "love you".
  if lead.kind is :bare_name {
    verb = context.next(end).text
    is_past = verb is "was" | "had" or (verb.ends_with("ed") and verb != "need")
    return is_past and (before.is_blank() or before.text is "." | "!" | "?")
  }

  not before.is_alphanumeric()
    or is_one_of(before.text, "after and before by during in of see since under until when")
}
