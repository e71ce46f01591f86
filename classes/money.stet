// Sums of money. Wherever the currency is written, it's said after the amount.

import ./amounts { Count, Number, Quantity }
import ./measured_fractions { is_of_measure }
import ./measurements
import ./reading { Reading, is_sound }
import ./settings { Settings }
import ../region { Region }
import ../text/context
import ../text/cursor { Cursor }
import ../words/currencies { Currency }
import ../words/numbers { BelowHundred }

// A `fraction` may have a whole number too.
type Figure = decimal(Number) | fraction(Quantity)

// `scale` is a word such as "million".
data Sum { figure: Figure, scale: Text? }

// `high` is the end of a range.
data Price { currency: Currency, low: Sum, high: Sum? }

pub fn read(start: Cursor, settings: Settings) -> Reading? {
  claim is_sound(result, start)

  var cursor = copy start
  var sign = amounts.eat_sign(edit cursor)
  leading = eat_currency(edit cursor, settings)
  if leading is not none {
    _ = cursor.eat_gap()
    if sign.is_empty() and cursor.eat_any(amounts.minus_signs) { sign = "minus " }
  }

  is_after_currency = leading is not none
  low = try eat_sum(edit cursor, is_after_currency, settings)
  high =
    cursor.attempt((edit next) => eat_range_end(edit next, leading, is_after_currency, settings))
  trailing = cursor.attempt((edit next) => eat_trailing_currency(edit next, leading, settings))
  price = Price { currency: try (trailing else leading), low, high }

  // "On 3/4 USD fell" has no price.
  if start.peek(1).text == "/" and cursor.peek(-1).shape is :letters { return none }

  // Without this, the dash in "5€-10€" would be the sign of "€-10".
  second = cursor.attempt((edit next) => {
    if leading is none and high is none { eat_second_price(edit next, settings) } else { none }
  })

  rate = measurements.eat_rate(edit cursor, settings.units)
  context.leave_last_period(edit cursor, start)

  (is_modifier, region) = (context.is_modifier(start, cursor), settings.region)
  var words = price.words(is_modifier, region)
  match second {
    some((sum, some(currency))) => words.add(" to {sum.words(currency, is_modifier, region)}")
    some((sum, none)) => words.add(" to {sum.amount(region)}")
    none => {}
  }

  Reading(:money, "{sign}{words}{rate}", cursor)
}

fn eat_currency(edit cursor: Cursor, settings: Settings) -> Currency? {
  claim cursor.is_from(old cursor)

  settings.currencies.eat(edit cursor, (_, _) => true)
}

fn eat_sum(edit cursor: Cursor, is_after_currency: Bool, settings: Settings) -> Sum? {
  claim cursor.is_from(old cursor)

  if cursor.attempt((edit next) => eat_sum_with_fraction(edit next, is_after_currency, settings))
      is some(sum) {
    return sum
  }

  number = try amounts.eat_number(edit cursor, settings.region)
  Sum { figure: :decimal(number), scale: eat_scale(edit cursor) }
}

fn eat_sum_with_fraction(edit cursor: Cursor, is_after_currency: Bool, settings: Settings) -> Sum? {
  claim cursor.is_from(old cursor)

  start = copy cursor
  quantity = try amounts.eat_amount(edit cursor, settings.region)
  if not quantity.has_fraction { return none }
  if start.peek(1).shape is :gap {
    if is_of_measure(start, cursor, :end_of_price, settings) { return none }

    // "$100 3/15" is a whole price before its fraction, but "$5 1/2 million" and "2 1/2 €" aren't.
    has_slash = start.peek(2).shape is :digits
    if has_slash and is_after_currency and not is_before_scale(cursor, settings) { return none }
  }

  // "$5/100" and "$20/5 kg" are likelier to be rates.
  is_common = quantity.count is :part and start.peek(2).text is "2" | "3" | "4"
  if start.peek(1).text == "/" and not is_common { return none }
  Sum { figure: :fraction(quantity), scale: eat_scale(edit cursor) }
}

// The scale may come after the other end of a range, as in "$1 1/2-2 million".
fn is_before_scale(end: Cursor, settings: Settings) -> Bool {
  var cursor = copy end
  _ = cursor.attempt((edit next) => {
    if not next.eat_dash() { return none }
    _ = eat_currency(edit next, settings)
    amounts.eat_amount(edit next, settings.region)
  })

  eat_scale(edit cursor) is not none
}

fn eat_scale(edit cursor: Cursor) -> Text? {
  claim cursor.is_from(old cursor)

  // With a space, a single letter is as likely to be that of "$5 T shirts".
  amounts.eat_scale_words(edit cursor) else cursor.attempt((edit next) => {
    if next.peek(1).text is "mn" | "bn" | "tn" { _ = next.eat_gap() }
    amounts.eat_scale_letters(edit next)
  })
}

// Reads the end of "$5-10" or "$5-$10".
fn eat_range_end(
  edit cursor: Cursor,
  leading: Currency?,
  is_after_currency: Bool,
  settings: Settings,
) -> Sum? {
  claim cursor.is_from(old cursor)

  if not cursor.eat_dash() { return none }
  if eat_currency(edit cursor, settings) is some(repeated) and repeated != leading { return none }
  eat_sum(edit cursor, is_after_currency, settings)
}

// Reads the end of "5€-10€" or "5€-10".
fn eat_second_price(edit cursor: Cursor, settings: Settings) -> (Sum, Currency?)? {
  claim cursor.is_from(old cursor)

  var end = copy cursor
  sum = try eat_range_end(edit end, none, is_after_currency: false, settings)
  if eat_trailing_currency(edit end, none, settings) is some(currency) {
    cursor = cursor.at(end.index)
    return (sum, currency)
  }

  (try eat_range_end(edit cursor, none, is_after_currency: true, settings), none)
}

// Reads the end of "5 €", or of "$5 CAD", where it says which dollar is meant.
fn eat_trailing_currency(edit cursor: Cursor, leading: Currency?, settings: Settings) -> Currency? {
  claim cursor.is_from(old cursor)

  has_gap = cursor.eat_gap()
  currency = try eat_currency(edit cursor, settings)

  // In "2 $5 bills", the sign belongs to the amount after it.
  if has_gap and context.next(cursor).shape is :digits { return none }
  if cursor.peek().text == "." and cursor.peek(1).shape is :digits { return none }
  match leading {
    none => currency
    some(:dollar) if currency.singular.ends_with("dollar") => currency
    some(same) => if same == currency { currency } else { none }
  }
}

// With `is_modifier`, the currency is singular, as in "a five dollar bill".
fn Price.words(self, is_modifier: Bool, region: Region) -> Text {
  high = @high else return @low.words(@currency, is_modifier, region)

  // "$5-10 million" shares its scale and its currency, but each end of "$1.50-$2" needs its own.
  has_cents =
    high.scale is none and (@low.cents(@currency) is not none or high.cents(@currency) is not none)
  low = if has_cents { @low.words(@currency, is_modifier, region) } else { @low.amount(region) }
  "{low} to {high.words(@currency, is_modifier, region)}"
}

fn Sum.amount(self, region: Region) -> Text {
  words = match @figure {
    :decimal(number) => number.words(region)
    :fraction(quantity) => copy quantity.words
  }

  if @scale is some(scale) { "{words} {scale}" } else { words }
}

// Only two decimals are cents, so "$3.5" and "$3.599" have none.
fn Sum.cents(self, currency: Currency) -> BelowHundred? {
  :decimal(number) = @figure else return none
  has_cents = @scale is none and number.decimals.size == 2 and not currency.cent.is_empty()
  if not has_cents { return none }
  10 * Int(number.decimals[0] - '0') + Int(number.decimals[1] - '0')
}

fn Sum.words(self, currency: Currency, is_modifier: Bool, region: Region) -> Text {
  (:decimal(number), some(cents)) =
    (@figure, @cents(currency)) else return @in_main_unit(currency, is_modifier, region)

  whole = Sum { figure: :decimal(number.whole_part()), scale: none }
  major = whole.in_main_unit(currency, is_modifier, region)
  if cents == 0 { return major }

  // It's "a fifty cent fee", but "a fifty pence fee".
  is_singular = cents == 1 or (is_modifier and currency is not :gbp)
  cent = if is_singular { currency.cent } else { currency.cents }
  minor = "{numbers.below_hundred(cents)} {cent}"
  if number.whole.bytes.all(digit => digit == '0') { minor } else { "{major} and {minor}" }
}

fn Sum.in_main_unit(self, currency: Currency, is_modifier: Bool, region: Region) -> Text {
  count: Count = match @figure {
    _ if @scale is not none => :many
    :decimal(number) => number.count()
    :fraction(quantity) => quantity.count
  }

  name = if is_modifier {
    currency.singular
  } else {
    count.noun(currency.singular, currency.plural)
  }

  "{@amount(region)} {name}"
}

// Reads "50p". With three digits, as in "720p", it's seldom money.
pub fn read_pence(start: Cursor) -> Reading? {
  var cursor = copy start
  pence = try cursor.eat_int(1, 2)
  if not cursor.eat("p") { return none }
  Reading(
    :money,
    "{numbers.below_hundred(pence)} {if pence == 1 { "penny" } else { "pence" }}",
    cursor,
  )
}
