// Numbers that stand by themselves: cardinals, decimals, fractions, ranges, ratios and ordinals.

import ./amounts
import ./reading { Reading, is_sound }
import ./settings { Settings }
import ../region { Region }
import ../text/context { is_one_of }
import ../text/cursor { Cursor }
import ../words/numbers

pub fn read(start: Cursor, region: Region) -> Reading? {
  claim is_sound(result, start)

  var cursor = copy start
  label = if cursor.eat("#") { "number " } else { "" }
  if is_identifier(cursor) { return none }
  quantity = try amounts.eat_quantity(edit cursor, region)
  Reading(if quantity.has_fraction { :fraction } else { :number }, label + quantity.words, cursor)
}

// Whether digits look like an account number or a part number, and not like a count or a range.
fn is_identifier(start: Cursor) -> Bool {
  var cursor = copy start
  first = cursor.eat_digits() else return false
  if cursor.eat("-") and cursor.eat_digits() is some(second) {
    is_falling = (first.size, first) >= (second.size, second)
    return is_falling and first.size > 3
  }

  first.size > 7 and not first.ends_with("000") and start.moved(1).is_at_break()
}

// Reads "5bn", and "5m people", where the noun shows that it isn't a length.
pub fn read_scaled(start: Cursor, settings: Settings) -> Reading? {
  claim is_sound(result, start)

  var cursor = copy start
  quantity = try amounts.eat_quantity(edit cursor, settings.region)
  letters = cursor.peek().text
  scale = try amounts.eat_scale_letters(edit cursor)
  if scale == "million" and settings.added_units.has(letters) { return none }

  noun = context.next(cursor)
  is_count = context.is_plural_noun(noun) and letters is "k" | "K" | "m" | "M"
  if not is_count and letters != "bn" { return none }
  word = if letters == "m" { try word_for_m(noun.text, settings) } else { scale }
  Reading(:number, "{quantity.words} {word}", cursor)
}

const counted_in_millions = """
  people men women children users viewers customers visitors voters workers jobs homes shares copies
  tonnes barrels
  """

// Returns none if the m before `noun` is meters. In doubt it's the letter, which is never false.
fn word_for_m(noun: Str, settings: Settings) -> Text? {
  if is_one_of(noun, counted_in_millions) or settings.unit_plurals.has(noun) { return "million" }
  if is_one_of(noun, "hurdles heats finals races relays cables") { none } else { "M" }
}

// Reads the "100s" of "100s of people". "10s of silence" has seconds.
pub fn read_rough_count(start: Cursor) -> Reading? {
  claim is_sound(result, start)

  var end = copy start
  words = if end.eat("10") { "tens" } else if end.eat("100") { "hundreds" } else { return none }
  if not end.eat("s") { return none }
  var rest = copy end
  is_count = rest.eat_gap() and rest.eat("of") and context.is_plural_noun(context.next(rest))
  if is_count { Reading(:number, words, end) } else { none }
}

// Reads "16:9". Clock times are a class of their own.
pub fn read_ratio(start: Cursor, region: Region) -> Reading? {
  claim is_sound(result, start)

  var cursor = copy start
  left = try amounts.eat_number(edit cursor, region)
  if not cursor.eat(":") { return none }

  // "10:30 250 000" starts with a time, but "1:12 500 000" is a map's scale.
  may_have_minutes =
    cursor.peek().text.size == 2 and cursor.moved(1).is_at_break() and left.whole != "1"
  right = try amounts.eat_number(edit cursor, region)
  looks_like_time =
    left.is_plain_integer() and left.whole.size <= 2 and (right.whole.size == 2 or may_have_minutes)
  if looks_like_time or left.has_leading_zero() or right.has_leading_zero() { return none }
  Reading(:number, "{left.words(region)} to {right.words(region)}", cursor)
}

pub fn read_ordinal(start: Cursor, region: Region) -> Reading? {
  claim is_sound(result, start)

  var cursor = copy start
  number = try amounts.eat_number(edit cursor, region)
  if not number.decimals.is_empty() or number.has_leading_zero() { return none }
  if not cursor.eat_any_case(ordinal_suffix(number.whole)) { return none }
  Reading(:ordinal, numbers.to_ordinal(number.words(region)), cursor)
}

pub fn ordinal_suffix(digits: Str) -> Text {
  if ["11", "12", "13"].has(digits.last_bytes(2)) { return "th" }
  match digits.last_bytes(1) {
    "1" => "st"
    "2" => "nd"
    "3" => "rd"
    else => "th"
  }
}
