// A lone I after a label or a ruler. The pronoun is an ordinary word, which must never change, so
// it's a numeral only where something shows that it is.

part of numerals

// `end` is just past the I.
fn may_be_pronoun(lead: Lead, end: Cursor) -> Bool {
  not has_no_verb(lead, end) and not is_in_title(lead, end)
}

// Whether what follows is no verb of the pronoun's, as in "Elizabeth I of England".
fn has_no_verb(lead: Lead, end: Cursor) -> Bool {
  var cursor = copy end
  has_gap = cursor.eat_gap()

  // A verb may have a mark before it, as in "the book I *really* liked".
  has_mark = has_gap and cursor.peek().shape is :mark and cursor.eat(cursor.peek().text)
  next = cursor.peek()
  if next.shape is :edge | :wide_gap or (not has_gap and next.text is "." | "?" | "!" | "-") {
    return true
  }

  // The test for a plural also finds a verb such as "covers".
  is_adverb = is_one_of(next.text, "afterwards always besides nowadays oftentimes sometimes")
  if context.is_plural_noun(next) and not is_adverb { return true }
  if is_one_of(next.text, "is has cancer clinical error trial") { return true }

  if may_have_later_verb(lead) { return false }
  if next.shape is not :letters { return has_mark or not has_gap }
  is_one_of(next.text, "a and at by from he in it of on or she the they to we who whose with")
}

// Whether a clause is likely to follow the lead, as in "the last book I, for one, liked" or "I told
// Mary I, too, would".
fn may_have_later_verb(lead: Lead) -> Bool {
  before = word_before(lead.start) else return false
  word = before.peek().text
  if is_one_of(word, "assured promised tell telling told") { return true }

  has_adjective = lead.start.peek().is_lower_case() and not context.is_small_word(word)
  is_one_of(word, determiners)
    or (has_adjective and is_one_of(context.previous(before).text, determiners))
}

const determiners = "a an any each every her his its my one our some that the their this which your"

// Whether what comes before the I makes it part of a title, even with a verb after it.
fn is_in_title(lead: Lead, end: Cursor) -> Bool {
  (before, first) = (context.previous(lead.start), lead.start.peek())
  if not first.is_capitalized() { return false }
  if is_one_of(first.text, "world") { return not is_one_of(before.text, "first second") }

  // "Mary I love you" and "With Mary I left" have the pronoun.
  if lead.kind is :bare_name {
    verb = context.next(end).text
    is_past = verb is "was" | "had" or (verb.ends_with("ed") and verb != "need")
    return is_past and (before.is_blank() or before.text is "." | "!" | "?")
  }

  not before.is_alphanumeric()
    or is_one_of(before.text, "after and before by during in of see since under until when")
}
