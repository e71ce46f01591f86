// Clock times, such as "3:05 pm", "15:00" and "9-5pm".

import ./dates
import ./reading { Reading, is_sound }
import ./settings { Settings }
import ../text/context
import ../text/cursor { Cursor }
import ../words/numbers { BelowHundred }

// `half` is "A M" or "P M". `has_colon` tells "3:30" from "3.30", which alone isn't a time.
data Time {
  hour: BelowHundred,
  minute: BelowHundred? = none,
  second: BelowHundred? = none,
  half: Text? = none,
  has_colon: Bool = false,
}

// Reads a time, with the last period of "a.m." if the time's day or zone comes next.
pub fn read(start: Cursor, settings: Settings) -> Reading? {
  claim is_sound(result, start)

  time = try read_alone(start)
  var end = start.at(time.end)
  if not (end.peek(-1).text is "m" | "M" and end.eat(".")) { return time }
  var next = copy end
  if not next.eat_gap() { return time }

  is_zone = next.peek().text is "Eastern" | "Central" | "Mountain" | "Pacific"
  if is_zone or dates.is_at_weekday_or_date(next, settings) {
    Reading { ..time, end: end.index }
  } else {
    time
  }
}

// Reads a time without looking for a date after it. Dates look for times with this, so that the two
// don't follow each other down the text.
pub fn read_alone(start: Cursor) -> Reading? {
  claim is_sound(result, start)

  var cursor = copy start
  first = try eat_time(edit cursor)
  second = cursor.attempt((edit next) => {
    if not next.eat_dash() { return none }
    time = try eat_time(edit next)
    if time.is_clearly_time() { time } else { none }
  })

  if second is some(last) {
    return Reading(:time, "{first.words()} to {last.words()}", cursor)
  }

  if first.is_clearly_time() { Reading(:time, first.words(), cursor) } else { none }
}

fn Time.is_clearly_time(self) -> Bool { @has_colon or @half is not none }

fn eat_time(edit cursor: Cursor) -> Time? {
  claim cursor.is_from(old cursor)

  var time = Time { hour: try cursor.eat_int(1, 2), has_colon: cursor.peek().text == ":" }
  time.minute = cursor.attempt((edit next) => eat_sixtieths(edit next, [":", "."]))
  if time.minute is none { time.has_colon = false }
  if time.has_colon {
    time.second = cursor.attempt((edit next) => eat_sixtieths(edit next, [":"]))
  }

  if 1 <= time.hour <= 12 {
    time.half = cursor.attempt((edit next) => eat_half(edit next))
  }

  is_midnight = time.hour == 24 and time.minute == 0 and (time.second else 0) == 0
  if time.hour < 24 or is_midnight { time } else { none }
}

fn eat_sixtieths(edit cursor: Cursor, separators: [Str]) -> BelowHundred? {
  if not cursor.eat_any(separators) { return none }
  n = try cursor.eat_int(2, 2)
  if n < 60 { n } else { none }
}

fn eat_half(edit cursor: Cursor) -> Text? {
  _ = cursor.eat_gap()
  letter = cursor.peek().text.first_bytes(1).upper_ascii()
  if letter is not "A" | "P" { return none }
  if not cursor.eat_any_case("{letter}M") {
    if not (cursor.eat_any_case(letter) and cursor.eat(".") and cursor.eat_any_case("m")) {
      return none
    }

    context.eat_inner_period(edit cursor)
  }

  "{letter} M"
}

fn Time.words(self) -> Text {
  var words = numbers.below_hundred(@hour)
  if @minute is some(minute) and minute > 0 {
    words.add(" {numbers.digit_pair(minute)}")
  } else if @minute is not none and @half is none {
    words.add(if 1 <= @hour <= 12 { " o'clock" } else { " hundred" })
  }

  if @second is some(second) and second > 0 {
    // "Fifteen hundred and five seconds" would be 1,505 of them.
    if words.ends_with("hundred") { words.add(" hours") }
    words.add(
      " and {numbers.below_hundred(second)} {if second == 1 { "second" } else { "seconds" }}"
    )
  }

  if @half is some(half) { "{words} {half}" } else { words }
}
