// Abbreviations, whose neighbors decide among their meanings.

import ./reading { Reading, is_sound }
import ../text/context { is_name, is_one_of }
import ../text/cursor { Cursor }
import ../text/glossary { Glossary }
import ../words/abbreviations { Abbreviation, Place }

pub fn read(start: Cursor, known: Glossary<Abbreviation>) -> Reading? {
  claim is_sound(result, start)

  var cursor = copy start
  found = try known.eat(edit cursor, (entry, end) => may_end(end) and fits(entry.place, start, end))

  // The period stays if the sentence needs it, which it doesn't between a title and a name.
  is_last = cursor.peek(-1).text == "."
    and cursor.index > start.index + 1
    and found.place is not :before_name
    and ends_sentence(found, cursor)
  Reading(:abbreviation, found.spoken, if is_last { cursor.moved(-1) } else { cursor })
}

// An abbreviation's own last mark can end it, as in "w/milk" and "No.5", but not in "etc.txt".
pub fn may_end(end: Cursor) -> Bool {
  last = end.peek(-1)
  end.is_at_break()
    or (last.shape is :mark and not (last.text == "." and end.peek().is_lower_case()))
}

// These lead in to what follows them, even if that has a capital.
fn ends_sentence(abbreviation: Abbreviation, end: Cursor) -> Bool {
  leads_in = is_one_of(abbreviation.written, "e.g. i.e. cf. viz. a.k.a. approx.")
  context.ends_sentence(end) and not (leads_in and not context.next(end).is_blank())
}

fn fits(place: Place, start: Cursor, end: Cursor) -> Bool {
  has_name_after = is_name(context.next(end)) or is_before_initial(end)
  match place {
    :anywhere => true
    :before_number => context.next(end).shape is :digits
    :before_name => has_name_after
    :after_name => follows_name(start) and (not has_name_after or is_in_address(start))
  }
}

// Whether the next word is like the "A." in "Dr. A. Smith".
fn is_before_initial(end: Cursor) -> Bool {
  end.peek(1).is_capitalized() and end.peek(1).text.size == 1 and end.peek(2).text == "."
}

fn follows_name(start: Cursor) -> Bool {
  is_name(context.previous(start))
    or start.is_ordinal_ending(-2)
    or context.previous(start).text == "&"
}

// With a name on each side, as in "Elm St. Paul" or "Visit St. Paul", an abbreviation goes with the
// first only if that looks like a street's.
fn is_in_address(start: Cursor) -> Bool {
  name = context.previous(start).text
  if is_one_of(name, "mount port lake fort north south east west") { return false }
  if start.is_ordinal_ending(-2) or is_one_of(name, "main high wall broad market downing") {
    return true
  }

  // This is the word before the name. "On Monday Dr. Smith" has no street in it.
  lead = start.peek(-4)
  if is_one_of(name.last_bytes(3), "day") { return false }
  (lead.shape is :digits and start.peek(-3).shape is :gap)
    or is_one_of(lead.text, "on down along off")
}

// Reads "U.S." and "a.m." as their letters.
pub fn read_initials(start: Cursor) -> Reading? {
  claim is_sound(result, start)

  var cursor = copy start, letters = List<Text>()
  while cursor.peek().shape is :letters and cursor.peek().text.size == 1 {
    letters.push(cursor.peek().text.upper_ascii())
    cursor.advance()
    if cursor.peek(1).shape is not :letters or not cursor.eat(".") { break }
  }

  if letters.size < 2 { return none }

  // A name after initials, as in "U.S. Army" or "J.K. Rowling", seldom starts a new sentence.
  if cursor.peek().text == "." and is_name(context.next(cursor.moved(1))) { cursor.advance() }
  context.eat_inner_period(edit cursor)
  Reading(:abbreviation, letters.join(" "), cursor)
}
