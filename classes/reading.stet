import ../speech { Kind, is_speakable }
import ../text/cursor { Cursor }

// One way to read the text at a cursor. `end` is the index of the first piece after it.
pub data Reading {
  kind: Kind,
  words: Text,
  end: Size,
  has_possessive: Bool = false,  // Whether `words` leave out the "'s" that its last piece ends in.
}

pub spec fn Reading.is_expansion(self) -> Bool { @kind is not :word | :punctuation }

// Whether what a class found at `start` is an expansion that ends in the text, and no further back.
pub spec fn is_sound(found: Reading?, start: Cursor) -> Bool {
  if found is some(reading) {
    reading.is_expansion() and start.index <= reading.end <= start.pieces.size
  }
}

// Whether a reading that calls itself a word or punctuation is just the piece at `start`.
pub spec fn Reading.is_faithful(self, start: Cursor) -> Bool {
  @is_expansion()
    or (@end == start.index + 1
      and not @has_possessive
      and @words == start.peek().text
      and is_speakable(@words))
}

pub fn Reading.new(kind: Kind, take words: Text, end: Cursor) -> Reading {
  Reading { kind, words, end: end.index }
}
