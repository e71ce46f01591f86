// Reads a hinted span in the way that its hint asks for.

import unicode
import ./hint { HintFault, Way }
import ../classes/reading { Reading }
import ../speech { is_numeral }
import ../text/cursor { Cursor }
import ../unhinted
import ../words/characters

pub fn read(written: Str, way: Way) -> Reading fails HintFault {
  pieces = unhinted.pieces_of(written)
  end = Cursor.new(pieces).at(pieces.size)
  match way {
    :characters => Reading(:spelled, unicode.words(written).map(characters.spell).join(", "), end)
    :words(words) => Reading(:abbreviation, checked_words(words), end)
  }
}

fn checked_words(words: Str) -> Text fails HintFault {
  if unicode.trim(words).is_empty() { fail :no_words }
  if words.char_list().any(is_numeral) { fail :digit_in_words }
  words
}
