// Numbers whose s makes a plural, and is never seconds: "80s", "under-18s" and "two 747s".

import ./amounts
import ./reading { Reading, is_sound }
import ../region { Region }
import ../text/context { is_one_of }
import ../text/cursor { Cursor }
import ../words/numbers

pub fn read(start: Cursor, region: Region) -> Reading? {
  claim is_sound(result, start)

  var cursor = copy start
  sign = amounts.eat_sign(edit cursor)
  digits = copy cursor
  number = try amounts.eat_number(edit cursor, region)
  if number.has_leading_zero() or not cursor.eat("s") { return none }

  // A dash may lead on to the other end of a range.
  if not cursor.is_at_break() and cursor.peek().text is not "-" | "–" { return none }
  is_plural = is_age_group(digits)
    or (number.is_plain_integer() and (is_decade(number.whole, start) or is_model(digits)))
  if is_plural {
    Reading(:number, sign + numbers.to_plural(number.words(region)), cursor)
  } else {
    none
  }
}

// Whether the digits of the number at `start` can only be a decade's, if an s follows them.
pub fn is_decade(digits: Str, start: Cursor) -> Bool {
  match digits {
    "70" | "80" | "90" => true
    "10" | "20" | "30" | "40" | "50" | "60" => {
      before = if start.peek(-1).text == "-" { start.peek(-2) } else { context.previous(start) }
      is_one_of(before.text, "upper lower low high lows highs early mid late")
    }
    else => false
  }
}

fn is_age_group(start: Cursor) -> Bool {
  start.peek(-1).text == "-" and is_one_of(start.peek(-2).text, "under over")
}

// Judges "F-16s", "Boeing 737s" and "two 747s". A round number, as in "the 120s", is likelier to be
// a time.
fn is_model(start: Cursor) -> Bool {
  if start.peek(-1).text == "-" { return start.peek(-2).is_capitalized() }
  (digits, before) = (start.peek().text, context.previous(start))
  digits.size == 3
    and not digits.ends_with("0")
    and (before.is_capitalized() or before.text == "the" or numbers.is_number_word(before.text))
}
