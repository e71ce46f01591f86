// Finds written forms, such as "fl oz" or "e.g.", that may be several pieces long.

import ./cursor { Cursor }
import ./pieces

// The entries are filed under their first piece, with the longest first.
pub type Glossary<T: Owned> { entries: Map<Text, List<Entry<T>>> }

type Entry<T: Owned> { pieces: List<Text>, value: T }

pub fn Glossary.new() -> Glossary<T> { Glossary { entries: Map() } }

// The new entry comes before any earlier ones that have the same form.
pub fn Glossary.add(edit self, written: Str, take value: T) {
  require not written.is_empty()

  parts: List<Text> =
    pieces.split(written).map(piece => if piece.is_blank() { " " } else { piece.text })
  edit similar = @entries.get_or_insert(parts[0], [])
  at = similar.find_where(entry => entry.pieces.size <= parts.size) else similar.size
  similar.insert(at, Entry { pieces: parts, value })
}

// Moves past the first form that's at the cursor and that `fits` accepts, given where it ends.
pub fn Glossary.eat<T: Owned + Copy>(self, edit cursor: Cursor, fits: fn(T, Cursor) -> Bool) -> T? {
  for entry in try @entries.get(cursor.peek().text) {
    var end = copy cursor
    is_here = entry.pieces.all(piece => if piece == " " { end.eat_gap() } else { end.eat(piece) })
    if is_here and fits(entry.value, end) {
      cursor = cursor.at(end.index)
      return entry.value
    }
  }

  none
}
