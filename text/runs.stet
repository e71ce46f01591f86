// Finds runs, which are items joined as in "3/4 to 3/8" or "5, 6 and 7".

import ./context { is_one_of }
import ./cursor { Cursor }

pub type Link =
  | dash
  | bullet       // A hyphen that starts a line, which is likelier to begin an entry in a list.
  | range        // "to", "through" or "until".
  | conjunction  // "and", "or" or "&".
  | comma
  | comma_and_conjunction

pub fn Link.has_comma(self) -> Bool { self is :comma | :comma_and_conjunction }

// Reads what may join two items, with the gaps around it.
pub fn eat_link(edit cursor: Cursor) -> Link? {
  claim cursor.is_from(old cursor)
  claim if result is not none { cursor.index > old cursor.index }

  has_comma = cursor.eat(",")
  starts_line = cursor.peek().has_line_feed()
  _ = cursor.eat_gap()

  link: Link = if cursor.eat("&") or eat_word(edit cursor, "and or") {
    if has_comma { :comma_and_conjunction } else { :conjunction }
  } else if has_comma {
    :comma
  } else if eat_word(edit cursor, "to through until") {
    :range
  } else if starts_line and cursor.peek(1).shape is :gap and cursor.eat("-") {
    :bullet
  } else if cursor.eat_dash() {
    :dash
  } else {
    return none
  }

  _ = cursor.eat_gap()
  link
}

fn eat_word(edit cursor: Cursor, words: Str) -> Bool {
  word = cursor.peek().text
  is_alone = not cursor.peek(-1).is_alphanumeric() and cursor.peek(1).shape is :gap
  is_alone and is_one_of(word, words) and cursor.eat(word)
}

// What's said for a link: "to" for a dash, "and" for "&", and otherwise what was written.
fn Link.words(self, written: Str) -> Text {
  if self is :dash { return " to " }
  (before, some(after)) = written.cut('&') else return written
  gap_before = if before is "" | "," { " " } else { "" }
  "{before}{gap_before}and{if after.is_empty() { " " } else { after }}"
}

// Whether the item that ends here is written like "30th" or "60s".
fn has_letter_ending(end: Cursor) -> Bool { end.peek(-1).shape is :letters }

// An item after a run's first. `start` is past its link.
pub data Item { link_words: Text, start: Cursor, end: Cursor }

// Returns the other items of the longest run whose first item ends at `first_end`. `eat_item` reads
// an item, given the link before it, and `may_be_last` judges one by what follows it.
pub fn rest(
  first_end: Cursor,
  eat_item: fn(edit Cursor, Link) -> Bool,
  may_be_last: fn(Item) -> Bool,
) -> List<Item> {
  claim every item in result {
    item.start.is_from(first_end) and item.end.is_from(item.start)
  }

  var cursor = copy first_end, items = List<Item>(), run_size = 0, awaits_conjunction = false
  loop {
    decreases cursor.pieces.size - cursor.index
    invariant cursor.is_from(first_end)
    invariant every item in items {
      item.start.is_from(first_end) and item.end.is_from(item.start)
    }

    link_start = copy cursor
    link = eat_link(edit cursor) else break
    start = copy cursor
    if link is :bullet or not eat_item(edit cursor, link) { break }

    // Items such as "29th, 30th" or "60s, 70s" need only commas between them.
    have_endings = has_letter_ending(link_start) and has_letter_ending(cursor)
    match link {
      :comma => if not have_endings { awaits_conjunction = true }
      :conjunction => awaits_conjunction = false
      :comma_and_conjunction => {
        // "On 3/4, and 1/2 the class left" has two clauses, and no list.
        if items.is_empty() and not have_endings and context.next(cursor).shape is :letters {
          break
        }

        awaits_conjunction = false
      }
      :dash | :bullet | :range => {}
    }

    item = Item { link_words: link.words(link_start.text_until(start)), start, end: cursor }
    items.push(item)
    if not awaits_conjunction and cursor.is_at_break() and may_be_last(item) {
      run_size = items.size
    }
  }

  items.truncate(run_size)
  items
}
