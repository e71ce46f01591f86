// Rewrites a hinted text as one that means the same without hints, such as "February 30th" for
// "February XXX". The reader's own rules for dates can then judge it.

import ./counts
import ./draft { Part }
import ../classes/dates
import ../classes/numerals
import ../classes/settings { Settings }
import ../region { DateOrder }
import ../text/cursor { Cursor }
import ../text/pieces
import ../unhinted

// A day may belong with a month for either reason, so a text is judged in both ways.
pub type View =
  | as_written  // The parts of "2/30/2024" still touch, and any number may carry a run on.
  | as_heard    // Each phrase stands apart, and a date has its month's name.

// `starts` has the offset in `text` of what stands in for each part.
pub data Rewrite { text: Text, starts: List<Size> }

pub fn rewrite(source: Str, parts: [Part], view: View, settings: Settings) -> Rewrite {
  proved require draft.cover(parts, source, source.size)
  claim result.starts.size == parts.size

  var text = "", starts = List<Size>(), at = 0
  for i, part in parts {
    invariant at == draft.end_before(parts, i) and starts.size == i

    if i > 0 and at == part.span.start and needs_space(source, parts[i - 1], part, view) {
      text.add(" ")
    }

    text.add(source[at..part.span.start])
    starts.push(text.size)
    text.add(stand_in(source, parts, i, view, settings))
    at = part.span.end
  }

  text.add(source[at..])
  Rewrite { text, starts }
}

// Judges two parts that touch.
fn needs_space(source: Str, left: Part, right: Part, view: View) -> Bool {
  proved require left.is_sound(source)
    and right.is_sound(source)
    and left.span.end == right.span.start

  if left.origin is :kept and right.origin is :kept { return false }
  match view {
    :as_written => source.bytes[left.span.end - 1..right.span.start + 1].all(
      byte => byte.is_letter() or byte.is_digit()
    )
    // These marks are part of a date in "Feb. 29, 23".
    :as_heard => right.words is not "." | ","
  }
}

fn stand_in(source: Str, parts: [Part], index: Size, view: View, settings: Settings) -> Text {
  proved require index < parts.size and parts[index].is_sound(source)

  part = parts[index]
  written = part.written(source)
  region = settings.region
  :hinted(way) = part.origin else {
    if part.kind is :number | :ordinal {
      return numerals.as_late_day(written, part.kind) else written
    }

    is_judged = part.kind is :date and view is :as_heard and may_meet_new_day(parts, index)
    return if is_judged { with_named_month(written, region.date_order, settings) } else { written }
  }

  own_pieces = unhinted.pieces_of(written)
  span = Cursor.new(own_pieces)
  match way {
    :words(words) => words
    :date(order) => {
      // A numeric date may go on to a year, but it mustn't become the end of another.
      own_order = order else region.date_order
      is_numeric = not own_pieces.any(piece => piece.shape is :letters)
      keeps_form = view is :as_written and is_numeric and own_order == region.date_order
      " {if keeps_form { copy written } else { with_named_month(written, own_order, settings) }}"
    }
    :ordinal => {
      day = (counts.ordinal_digits(span, region) else return written).trim_start_chars("0")
      ordinal(if day.is_empty() { "0" } else { day }, source, part, view)
    }
    :year => {
      // The calendar repeats every 400 years, and the reader takes these for years most readily.
      year = 1600 + (counts.year(span) else return written) % 400

      // The comma keeps it from counting the noun after it.
      is_before_date = parts.get(index + 1)?.kind == :date
      if view is :as_heard and not is_before_date { "{year}," } else { "{year}" }
    }
    :characters | :number | :fraction | :measurement | :duration => masked(written, view)
  }
}

// As in "31st of the month of 6/2024".
const most_parts_to_month = 5

// Whether hints have changed a date, or have put an ordinal near it.
fn may_meet_new_day(parts: [Part], index: Size) -> Bool {
  proved require index < parts.size

  near =
    parts[max(index - most_parts_to_month, 0)..min(index + most_parts_to_month + 1, parts.size)]
  parts[index].origin is not :kept
    or near.any(part => part.kind is :ordinal and part.origin is not :kept)
}

fn with_named_month(written: Str, order: DateOrder, settings: Settings) -> Text {
  own_pieces = unhinted.pieces_of(written)
  dates.with_named_month(Cursor.new(own_pieces), order, settings) else written
}

// Any ending will do for a day.
fn ordinal(digits: Str, source: Str, part: Part, view: View) -> Text {
  proved require part.is_sound(source)

  match view {
    :as_heard => if part.words.starts_with("the ") { "the {digits}th" } else { "{digits}th" }
    :as_written => {
      (before, after) = (source.bytes[..part.span.start], source.bytes[part.span.end..])
      is_field =
        before is [.., '0'..='9', '/' | '-' | '.'] or after is ['/' | '-' | '.', '0'..='9', ..]
      if is_field { digits } else { "{digits}th" }
    }
  }
}

// Stands in for a span whose numbers are neither days nor years.
fn masked(written: Str, view: View) -> Text {
  var text = ""
  own_pieces = pieces.split(written)
  for i, piece in own_pieces {
    if piece.shape is not :digits {
      text.add(piece.text)
    } else if view is :as_heard or piece.text.size > 2 {
      text.add(";")
    } else {
      // An ordinal is never a year, but it ties the 31st of "June 30 and 31st" to its month.
      has_ending = own_pieces.get(i + 1)?.shape == :letters
      text.add(" {piece.text}{if has_ending { "" } else { "th" }}")
    }
  }

  text
}
