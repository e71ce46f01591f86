// Numbers whose thousands are set off by spaces, as in "1 250 000". Only a row's last group can
// settle that, so they're all found before the text is read, in one pass.

import ./telephones
import ../text/cursor { Cursor }

// Returns the index of each space that's inside a number.
pub fn inner_spaces(text: Cursor) -> List<Size> {
  claim every index in result { index < text.pieces.size }

  var spaces = List<Size>(), cursor = copy text
  while not cursor.is_at_end() {
    decreases cursor.pieces.size - cursor.index
    invariant cursor.is_from(text) and every space in spaces { space < text.pieces.size }

    if cursor.is_at_space_between_digits(1) and telephones.spaced_end(cursor) is some(end) {
      cursor = cursor.at(end)
      continue
    }

    var last = copy cursor
    while has_next_group(last) { last = last.moved(2) }

    // A recipe's "2 400 g cans" has two numbers.
    joins_any_space = last.peek().text == "000"
    var is_in_number = false
    for index in cursor.index..last.index by 2 {
      group = cursor.at(index)
      is_in_number =
        (is_in_number or may_be_first(group)) and (joins_any_space or group.peek(1).text != " ")
      if is_in_number { spaces.push(index + 1) }
    }

    cursor = last.moved(1)
  }

  spaces
}

// The 800 in "1 800-555-0142" isn't a group.
fn has_next_group(digits: Cursor) -> Bool {
  claim if result { digits.index + 2 < digits.pieces.size }

  group = digits.peek(2).text
  digits.is_at_space_between_digits(1)
    and group.size == 3
    and (group == "000"
      or digits.peek(3).text is not "-" | "."
      or telephones.read(digits.moved(2)) is none)
}

// The 141 in "3.141 592" can't start a number, nor can the 500 in "1,500 250 000".
fn may_be_first(group: Cursor) -> Bool {
  (digits, before) = (group.peek().text, group.peek(-2))
  is_in_other = group.peek(-1).text is "." | "," and (before.shape is :digits or before.is_blank())
  digits.size <= 3 and not digits.starts_with("0") and not is_in_other
}
