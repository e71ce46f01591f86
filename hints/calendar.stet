// Checks the calendar across hints' edges.

import ./draft { Part }
import ./stand_ins { Rewrite, View }
import ../classes/dates
import ../classes/settings { Settings }
import ../text/cursor { Cursor }
import ../unhinted
import ../words/characters

pub fn spell_missing_days(source: Str, edit parts: [Part], settings: Settings) {
  proved require draft.cover(parts, source, source.size)
  claim draft.are_reworded(parts, old parts, source)

  if parts.is_empty() { return }
  var is_missing = List.filled(parts.size, false)
  for view in View.all {
    rewrite = stand_ins.rewrite(source, parts, view, settings)
    for index in parts_with_missing_days(rewrite, parts, settings) { is_missing[index] = true }
  }

  for i in 0..parts.size {
    if is_missing[i] { spell(edit parts[i], source) }
  }
}

fn parts_with_missing_days(rewrite: Rewrite, parts: [Part], settings: Settings) -> List<Size> {
  proved require rewrite.starts.size == parts.size > 0
  claim every index in result { index < parts.size }

  pieces = unhinted.pieces_of(rewrite.text)
  var indexes = List<Size>()
  for phrase in unhinted.read(rewrite.text, settings).phrases {
    if phrase.kind is not :spelled { continue }

    first = part_at(rewrite, phrase.source.start)
    count = rewrite.starts[first..].partition_point(start => start < phrase.source.end)
    has_date_hint = parts[first..first + count].any(part => part.counts_in_date())
    for day in dates.missing_days(Cursor.new(pieces).at_offset(phrase.source.start), settings) {
      if pieces[day].start >= phrase.source.end { continue }
      index = part_at(rewrite, pieces[day].start)
      if may_be_day(parts[index], has_date_hint) { indexes.push(index) }
    }
  }

  indexes
}

fn part_at(rewrite: Rewrite, offset: Size) -> Size {
  require not rewrite.starts.is_empty()

  rewrite.starts[1..].partition_point(start => start <= offset)
}

// The "thirty" of "February 28 to 30" is heard as a day only if the 28 is.
fn may_be_day(part: Part, has_date_hint: Bool) -> Bool {
  match part.kind {
    :date | :ordinal => true
    :number | :fraction => has_date_hint and part.origin is not :hinted(_)
    else => false
  }
}

fn spell(edit part: Part, source: Str) {
  proved require part.is_sound(source)

  written = part.written(source)
  pieces = unhinted.pieces_of(written)
  start = Cursor.new(pieces)

  // A date keeps its month, but the letters of a Roman numeral are no word.
  part.words = if part.kind is :date {
    dates.spell(start, start.at(pieces.size)).words
  } else {
    characters.spell(written)
  }

  part.kind = :spelled
  if part.origin is :kept { part.origin = :reread }
}
