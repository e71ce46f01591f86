// The amounts that numbers, measurements and money share. A function here that returns none may
// have moved its cursor.

import ../region { Region }
import ../text/cursor { Cursor }
import ../words/numbers

// The digits on each side of the decimal mark. Either side may be empty.
pub data Number { whole: Text, decimals: Text = "", is_grouped: Bool = false }

pub fn Number.is_plain_integer(self) -> Bool { @decimals.is_empty() and not @is_grouped }

pub fn Number.has_leading_zero(self) -> Bool { @whole.size > 1 and @whole.starts_with("0") }

pub fn Number.words(self, region: Region) -> Text {
  if @decimals.is_empty() { return numbers.cardinal(@whole, region) }
  fractional = "point {numbers.each_digit(@decimals)}"
  if @whole.is_empty() { fractional } else { "{numbers.cardinal(@whole, region)} {fractional}" }
}

pub fn eat_number(edit cursor: Cursor, region: Region) -> Number? {
  is_after_token = cursor.peek(-1).is_alphanumeric()
  var number = Number { whole: cursor.eat_digits() else "" }
  if 1 <= number.whole.size <= 3 and not number.whole.starts_with("0") {
    if cursor.attempt((edit next) => eat_groups(edit next, region)) is some(digits) {
      number.whole.add(digits)
      number.is_grouped = true
    }
  }

  // The period in "No.5" isn't a decimal point.
  if number.whole.is_empty() and is_after_token { return none }
  if cursor.peek(1).shape is :digits and cursor.eat(region.decimal_mark.written) {
    number.decimals = try cursor.eat_digits()
  }

  if number.whole.is_empty() and number.decimals.is_empty() { none } else { number }
}

// Reads the groups that follow a number's first digits. They have three digits each, or in the
// Indian style, two in all but the last.
fn eat_groups(edit cursor: Cursor, region: Region) -> Text? {
  var groups = List<Text>()
  while cursor.peek(1).shape is :digits and cursor.eat(region.decimal_mark.group_separator) {
    groups.push(try cursor.eat_digits())
  }

  last = try groups.last()
  others = groups[..groups.size - 1]
  is_even = others.all(group => group.size == 3) or others.all(group => group.size == 2)
  if last.size == 3 and is_even { groups.join("") } else { none }
}

// Returns the words for a leading sign with a space after them, or nothing if there's no sign. The
// hyphen in "F-16" isn't one.
pub fn eat_sign(edit cursor: Cursor) -> Text {
  before = cursor.peek(-1)
  if not before.is_blank() and not "([\{=<>~≈×÷:,\"“".contains(before.text) { return "" }
  if cursor.eat_any(["-", "−"]) { "minus " } else { "" }
}

// An amount, or a range of two, with its sign.
pub data Quantity { words: Text }

pub fn eat_quantity(edit cursor: Cursor, region: Region) -> Quantity? {
  sign = eat_sign(edit cursor)
  first = try eat_amount(edit cursor, region)
  second = cursor.attempt((edit next) => if next.eat_dash() {
    eat_amount(edit next, region)
  } else {
    none
  })

  last = second else return Quantity { words: sign + first.words }
  Quantity { words: "{sign}{first.words} to {last.words}" }
}

fn eat_amount(edit cursor: Cursor, region: Region) -> Quantity? {
  number = try eat_number(edit cursor, region)
  if number.has_leading_zero() { return none }
  Quantity { words: number.words(region) }
}
