import ../speech { Kind }
import ../text/cursor { Cursor }

// One way to read the text at a cursor. `end` is the index of the first piece after it.
pub data Reading { kind: Kind, words: Text, end: Size }

pub fn Reading.new(kind: Kind, take words: Text, end: Cursor) -> Reading {
  Reading { kind, words, end: end.index }
}
