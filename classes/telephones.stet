// Telephone numbers, which are read digit by digit with a pause between groups.

import ./reading { Reading, is_sound }
import ../text/cursor { Cursor }
import ../text/pieces { are_digits }
import ../words/numbers

// The international standard, E.164, allows no more.
const most_digits = 15

// Reads "555-0142", "(212) 555-0142", "1-800-555-0142" and "+44 20 7946 0958".
pub fn read(start: Cursor) -> Reading? {
  claim is_sound(result, start)

  var cursor = copy start
  is_international = not start.peek(-1).is_alphanumeric() and cursor.eat("+")

  var groups: List<Text> = [try eat_group(edit cursor)]
  var digit_count = groups[0].size
  while cursor.attempt((edit next) => eat_next_group(edit next, is_international)) is some(group) {
    invariant groups.size > 0 and every digits in groups { are_digits(digits) }

    digit_count += group.size
    groups.push(group)
    if digit_count > most_digits { return none }
  }

  is_telephone = if is_international {
    groups.size > 2 and digit_count >= 8 or groups[0].size >= 10
  } else {
    is_north_american(groups, start)
  }

  if not is_telephone { return none }
  words = groups.map(digits => numbers.each_digit(digits)).join(", ")
  Reading(:telephone, if is_international { "plus {words}" } else { words }, cursor)
}

// Finds "212 555 0142", "+34 912 345 678" or "0800 100 000", with spaces of any kind, and returns
// the index at which it ends. Such digits aren't an amount, even where `read` doesn't take them.
pub fn spaced_end(start: Cursor) -> Size? {
  claim if result is some(end) { start.index < end <= start.pieces.size }

  var cursor = copy start
  var groups: List<Text> = [try cursor.eat_digits()]
  var digit_count = groups[0].size
  while cursor.is_at_space_between_digits(0) and cursor.eat_gap() {
    group = try cursor.eat_digits()
    digit_count += group.size
    groups.push(group)
    if digit_count > most_digits { return none }
  }

  // "+12 500 000" is too short to be one.
  has_prefix = (start.peek(-1).text == "+" and not start.peek(-2).is_alphanumeric())
    or (groups[0].size > 1 and groups[0].starts_with("0") and start.starts_token())
  is_telephone = if has_prefix {
    digit_count >= 10
  } else {
    is_north_american(groups, start) and not groups.has("000")
  }

  if is_telephone { cursor.index } else { none }
}

fn is_north_american(groups: [Text], start: Cursor) -> Bool {
  match groups.map(digits => digits.size) {
    [3, 3, 4] | [1, 3, 3, 4] => true
    // "500-1000" is a range, and "555.0142" a decimal.
    [3, 4] => start.peek(1).text == "-" and not groups.all(digits => digits.ends_with("0"))
    else => false
  }
}

fn eat_group(edit cursor: Cursor) -> Text? {
  is_bracketed = cursor.eat("(")
  digits = try cursor.eat_digits()
  if is_bracketed and not cursor.eat(")") { none } else { digits }
}

// A space joins two groups only beside brackets or after a "+", as it also comes between numbers.
fn eat_next_group(edit cursor: Cursor, is_international: Bool) -> Text? {
  is_after_bracket = cursor.peek(-1).text == ")"
  may_have_space = is_international or is_after_bracket or cursor.peek(1).text == "("
  is_joined = cursor.eat_any(["-", "."]) or (may_have_space and cursor.eat(" "))
  if is_joined or is_after_bracket { eat_group(edit cursor) } else { none }
}
