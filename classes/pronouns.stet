// A lone I after a label or a ruler. The pronoun is an ordinary word, which must never change, so
// it's a numeral only in a few settings, and then only if its neighbors don't suggest a clause.

part of numerals

// `end` is just past the I, and any possessive.
fn may_be_pronoun(lead: Lead, end: Cursor) -> Bool {
  if end.peek(-2).has_line_break() { return true }
  has_possessive = end.peek(-1).text != "I"
  if has_possessive { return false }

  has_setting = is_whole_line(lead, end) or is_world_war_one(lead) or is_before_numeral_ending(end)
  not (has_setting and (has_no_verb(lead, end) or is_in_title(lead, end)))
}

fn is_whole_line(lead: Lead, end: Cursor) -> Bool {
  is_line_edge(lead.start.peek(-1), lead.start.peek(-2)) and is_line_edge(end.peek(), end.peek(1))
}

// Whether a line stops at a piece, given the piece beyond it.
fn is_line_edge(piece: Piece, beyond: Piece) -> Bool {
  piece.has_line_break() or (piece.is_blank() and beyond.shape is :edge)
}

// "The Second World War I" and "the 2nd World War I" have the pronoun.
fn is_world_war_one(lead: Lead) -> Bool {
  if not is_one_of(lead.start.peek().text, "world") { return false }
  before = context.previous(lead.start).text
  is_in_digits = lead.start.peek(-3).shape is :digits and is_one_of(before, "st nd rd th")
  not is_in_digits and not numbers.is_ordinal_word(before.lower_ascii())
}

// Whether what comes next seldom follows the pronoun.
fn is_before_numeral_ending(end: Cursor) -> Bool {
  if end.peek().is_hyphen() { return end.peek(1).shape is :letters }

  var cursor = copy end
  if cursor.peek().is_space_in_paragraph() { cursor.advance() }

  // The period in "I . . . well" isn't a single one.
  if cursor.eat(".") { return context.next(cursor).text != "." }
  if cursor.eat(",") { return is_before_label_and_numeral(cursor) }
  cursor.peek().is_blank()
    or cursor.eat_any([":", ";", "?", "!", ")", "]", "}"])
    or is_one_of(cursor.peek().text, "is has cancer clinical diabetes error trial trials")
}

// Whether words like "Scene II" or "World War II" come next.
fn is_before_label_and_numeral(start: Cursor) -> Bool {
  var label = copy start
  _ = label.eat_gap()
  [2, 4].any(size => {
    numeral = label.at(min(label.index + size, label.pieces.size))
    lead = lead_before(numeral) else return false
    lead.kind is :label
      and lead.start.index == label.index
      and value_of(without_possessive(numeral.peek().text).upper_ascii()) is not none
  })
}

// Whether what follows is no verb of the pronoun's, as in "a phase I trial".
fn has_no_verb(lead: Lead, end: Cursor) -> Bool {
  var cursor = copy end
  has_gap = cursor.eat_gap()

  // A verb may have a mark before it, as in "the book I *really* liked".
  has_mark = has_gap and cursor.peek().shape is :mark and cursor.eat(cursor.peek().text)
  next = cursor.peek()
  if next.shape is :edge | :wide_gap or (not has_gap and next.text is "." | "?" | "!" | "-") {
    return true
  }

  // The test for a plural also finds a verb such as "covers".
  is_adverb = is_one_of(next.text, "afterwards always besides nowadays oftentimes sometimes")
  if context.is_plural_noun(next) and not is_adverb { return true }
  if is_one_of(next.text, "is has cancer clinical error trial") { return true }

  if may_have_later_verb(lead) { return false }
  if next.shape is not :letters { return has_mark or not has_gap }
  is_one_of(next.text, "a and at by from he in it of on or she the they to we who whose with")
}

// Whether a clause is likely to follow the lead, as in "the last book I, for one, liked" or "I told
// Mary I, too, would".
fn may_have_later_verb(lead: Lead) -> Bool {
  before = word_before(lead.start) else return false
  word = before.peek().text
  if is_one_of(word, "assured promised tell telling told") { return true }

  has_adjective = lead.start.peek().is_lower_case() and not context.is_small_word(word)
  is_one_of(word, determiners)
    or (has_adjective and is_one_of(context.previous(before).text, determiners))
}

const determiners = "a an any each every her his its my one our some that the their this which your"

// Whether what comes before the I makes it part of a title, even with a verb after it.
fn is_in_title(lead: Lead, end: Cursor) -> Bool {
  (before, first) = (context.previous(lead.start), lead.start.peek())
  if not first.is_capitalized() { return false }
  if is_one_of(first.text, "world") { return not is_one_of(before.text, "first second") }

  // "Mary I love you" and "With Mary I left" have the pronoun.
  if lead.kind is :bare_name {
    verb = context.next(end).text
    is_past = verb is "was" | "had" or (verb.ends_with("ed") and verb != "need")
    return is_past and (before.is_blank() or before.text is "." | "!" | "?")
  }

  not before.is_alphanumeric()
    or is_one_of(before.text, "after and before by during in of see since under until when")
}
