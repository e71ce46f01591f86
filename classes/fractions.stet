// Fractions such as "3/4" and "¾".

import unicode
import ../region { Region }
import ../text/cursor { Cursor }
import ../words/numbers

pub type Term = Int where it >= 0

pub data Fraction { numerator: Term, denominator: Term }

pub fn eat(edit cursor: Cursor) -> Fraction? {
  if cursor.peek().shape is :mark {
    // Unicode spells "¾" as a 3, a fraction slash and a 4.
    if cursor.peek().text.is_ascii() { return none }
    plain = unicode.nfkd(cursor.peek().text)
    (above, below) = plain.cut_text("\u{2044}")
    cursor.advance()
    return of_digits(above, try below)
  }

  numerator = try eat_term(edit cursor)
  if not cursor.eat_any(["/", "\u{2044}"]) { return none }
  Fraction { numerator, denominator: try eat_term(edit cursor) }
}

pub fn of_digits(above: Str, below: Str) -> Fraction? {
  Fraction { numerator: try term(above), denominator: try term(below) }
}

fn eat_term(edit cursor: Cursor) -> Term? {
  digits = try cursor.eat_digits()
  if digits.size > 1 and digits.starts_with("0") { none } else { term(digits) }
}

fn term(digits: Str) -> Term? { Term.of(try digits.to_int()) }

pub fn Fraction.is_proper(self) -> Bool { 0 < @numerator < @denominator }

// "Twenty hundred-firsts" would be heard as another number, "two hundred thousandths" may be
// 200/1000 or 2/100000, and "120/80" is seldom a fraction at all, so those are read with "over".
fn Fraction.has_name(self) -> Bool {
  is_small = 2 <= @denominator <= 100 or @denominator is 1000 | 10_000 | 1_000_000
  is_small and @numerator < 100 and (@is_proper() or (@numerator < 10 and @denominator < 10))
}

pub fn Fraction.words(self, region: Region) -> Text {
  above = numbers.cardinal("{@numerator}", region)
  below = numbers.cardinal("{@denominator}", region)
  if not @has_name() { return "{above} over {below}" }

  is_single = @numerator == 1
  part = match @denominator {
    2 => if is_single { "half" } else { "halve" }
    4 => "quarter"
    else => numbers.to_ordinal(below.trim_prefix("one "))
  }

  if is_single { "one {part}" } else { "{above} {part}s" }
}

// Says what follows the whole number whose digits are given, such as "and a half".
pub fn Fraction.words_after(self, whole: Str, region: Region) -> Text {
  // "One hundred and five thousandths" would be heard as 105/1000.
  link = if whole.ends_with("00") and @denominator > 100 { "plus" } else { "and" }
  words = @words(region)
  if @numerator != 1 or not @has_name() { return "{link} {words}" }
  part = words.trim_prefix("one ")
  if part.starts_with("e") { "{link} an {part}" } else { "{link} a {part}" }
}
